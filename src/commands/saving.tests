// A save that fails or is stopped leaves no half picture.
import tasks
import unix { SignalKind }
import server/scenarios {
  CommandResult, check_all_or_nothing, main_host, read_file, run_command, start_command, write_file,
}
import /src/card_files { CardFile, traffic_light }
import ./runner { Saver, file_names, with_cards }

test "a picture that can't be saved is reported" with scenarios {
  with_cards(() => {
    expect run_command("print card -o lost/out")
      == CommandResult { exit_code: 3, stderr: "ribbed: \"lost/out\": no such file or folder\n" }
  })
}

test "whatever fails, there's a whole print or none" with scenarios {
  with_cards(() => check_all_or_nothing("print card -o out"))
}

test "whatever fails, an earlier picture is kept or replaced whole" with scenarios {
  with_cards(() => {
    write_file("card", CardFile { ..traffic_light, width: 2, dpi: 120 }.text())
    write_file("out", "an earlier picture")
    check_all_or_nothing(
      each(
        "print card -o out",
        "preview card -o out --size 16 --tilt 0",
        "calibrate card -o out --bands 1",
        "rays card -o out",
        "impose card -o out --paper 19x20 --bleed 0",
      )
    )
  })
}

test "a command that's stopped as it saves leaves nothing behind" (saver: Saver) with scenarios {
  (signal, exit_code) = each((SignalKind.int, 130), (SignalKind.term, 143), (SignalKind.hup, 129))
  with_cards(() => {
    write_file("out", "an earlier picture")
    before = file_names()
    main_host().set_disk_fault(:slow(1s))
    command = start_command("{saver.command} card -o out")
    _ = tasks.sleep(500ms)
    expect file_names().size == before.size + 1

    command.signal(signal)
    expect command.wait_for_exit(10s) == exit_code
    expect file_names() == before
    expect read_file("out") == "an earlier picture"
  })
}
