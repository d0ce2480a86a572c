/* view_toast.stet says why a toast has a blank button. */
:global(.toast button:empty), :global(.toast button:empty + kbd) { display: none; }
