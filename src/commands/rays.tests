// The saved diagram of the rays.
import server/scenarios { CommandResult, read_file, run_command }
import ./runner { with_cards }

test "the rays are saved as SVG" with scenarios {
  with_cards(() => {
    expect run_command("rays card -o out --tilt 12") == CommandResult {}
    expect read_file("out") is some(svg) and svg.starts_with("<svg") and svg.contains("+12.0°")
  })
}
