stet 56 sha384:658c0ceddce032c2ec93ad0d6c2df790ca35b82e3f3ce2910de0543e517042ed50e513aa28f6096ac7d51be6bb79e9c1

// The sites that the page may load from or send to. It checks each address against this as it runs (stet doc NEEDS, Pages).
limits site
  may connect to self
  // Other modules draw by way of the brush, so that the claims in `draw_scene` see all their writing.
  only site/src/art/brush, site/src/art/lettering, site/src/art/land, site/src/art/sky may use Canvas
  // A sound that was made anywhere else would escape Mute.
  only site/src/sound may use Media
  // A drawing is given what it may show, and can't look up a hidden word. A new view can be added here.
  only site/src/app, site/src/picture, site/src/hud, site/src/controls, site/src/keyboard, site/src/pause, site/src/recital, site/src/title may use site/src/game.stet

ui site/
