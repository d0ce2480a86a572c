<!doctype html>
<html lang="en">
<head>
  <meta charset="utf-8">
  <meta name="viewport" content="width=device-width, initial-scale=1">
  <title>Which Shelves Will Meet</title>
  <meta name="description" content="Scan a warehouse of gliding shelves, and pick the only two that are headed for the same spot at the same moment.">
  %SCRIPTS%
  %STYLES%
</head>
<body></body>
</html>
