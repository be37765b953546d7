// These tests run the real main on a simulated machine.
import server/scenarios { CommandResult, run_command }
import ./samples { traffic_light }

fn with_cards(scene: fn()) {
  coarse = traffic_light.replace("600 dpi", "100 dpi")
  typo = traffic_light.replace("lpi", "lip")
  scenarios.run(
    main,
    autostart: false,
    files: [("card", traffic_light), ("coarse", coarse), ("typo", typo)],
    scene,
  )
}

const refusal = CommandResult {
  exit_code: 1,
  stderr: "ribbed: refused: at 100 dpi, a rib of 40 lpi has room for 2 poses, and not 3. "
    + "That takes 120 dpi or more\n",
}

fn rejection(message: Str) -> CommandResult {
  CommandResult { exit_code: 2, stderr: "ribbed: {message}\n" }
}

test "the report describes the job" with scenarios {
  with_cards(() => {
    expect run_command("report card") == CommandResult {
      stdout: """
        Ribs     40 at 40 lpi, each over 15.0000 columns
        Poses    3, each with 5.00 columns to a rib

        """,
    }
  })
}

test "a card that can't be used is explained" with scenarios {
  with_cards(() => {
    expect run_command("report coarse") == refusal
    expect run_command("report typo")
      == rejection("typo:2: expected 'lpi' or 'mm', but found 'lip'")
    expect run_command("report lost") == rejection("\"lost\": no such file or folder")
  })
}
