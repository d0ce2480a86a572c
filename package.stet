stet 56 sha384:658c0ceddce032c2ec93ad0d6c2df790ca35b82e3f3ce2910de0543e517042ed50e513aa28f6096ac7d51be6bb79e9c1

// The sites that the page may load from or send to. It checks each address against this as it runs (stet doc NEEDS, Pages).
limits site
  may connect to self
  // Only a Shift may deal a shift's scenes, so that no screen can show one before its turn.
  only site/src/rules/shift may use site/src/rules/plan.scene_of
  // Nothing else may put a scene in a series.
  only site/src/rules/shift, site/src/rules/drill may use site/src/rules/series.Series.new, site/src/rules/series.Series.move_on
  // Only the session may move a level or change the record, which it does as a scene ends.
  only site/src/session may use site/src/saves.move_level, site/src/saves.add_shift, site/src/saves.remember
  only site/src/saves may use site/src/rules/progress.ProgressByKind.record

ui site/
