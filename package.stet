stet 55 sha384:26ddffcae810c9e652173bd82c143449b901fbec22662ef3d37be99e9c436ea6b13803723d2f2c6d0cbd96cded67af8a

// All that this program may access. If its code needs more, stet check says what to add.
// There's no config file. `config` stands for one path, the game.physics beside the level that's
// named, which main.physics_path_beside_level gives. No other word allows that without allowing all.
limits src/main.stet
  may edit $1, config, jumpreach-unsaved
  only src/document, src/game, src/rescue may use files except files.read
  only src/document, src/game, src/rescue, src/watch may use files.read
  only src/main may use settings.load
