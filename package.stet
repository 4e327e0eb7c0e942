stet 55 sha384:26ddffcae810c9e652173bd82c143449b901fbec22662ef3d37be99e9c436ea6b13803723d2f2c6d0cbd96cded67af8a

// Reading is open, because telling whether one folder is inside another looks at those above it.
limits src/main.stet
  may read anything
  may edit $XDG_STATE_HOME/lull, $HOME/.local/state/lull, $--report
  may run sh -c *
  only src/shell may use exec.any_program
  only src/report may use file_details.resolve_link
