stet 56 sha384:658c0ceddce032c2ec93ad0d6c2df790ca35b82e3f3ce2910de0543e517042ed50e513aa28f6096ac7d51be6bb79e9c1

// The sites that the page may load from or send to. It checks each address against this as it runs (stet doc NEEDS, Pages).
limits site
  may connect to self
  // The release report should list no opt-out among its risks.
  nobody may use other opt-outs
  // The page can read its game, but changes it only by these functions, which are proved to play fair.
  only site/src/current may use site/src/current.stet except site/src/current.game, site/src/current.is_away, site/src/current.is_behind, site/src/current.start, site/src/current.place_by_hand, site/src/current.place_by_computer, site/src/current.flick_by_hand, site/src/current.flick_by_computer, site/src/current.tick
  // Nothing else can save a duel, or bring one back.
  only site/src/current may use site/src/saving.stet

ui site/
