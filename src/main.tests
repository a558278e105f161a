// These tests run the real main on a simulated machine.
import server/scenarios { run_command }

fn with_game(scene: fn()) { scenarios.run(main, autostart: false, scene) }

test "a pouch's number decides its creases" with scenarios {
  with_game(() => {
    output = run_command("--pouch 7").stdout
    expect output.starts_with("Who Clicks the Warmer, pouch 7\n")
    expect output == run_command("--pouch 7").stdout
  })
}

test "a wrong option exits with 2" with scenarios {
  with_game(() => { expect run_command("--pouch many").exit_code == 2 })
}
