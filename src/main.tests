// These tests run the real main against a fake device and a fake desk, on a simulated network. They
// cover its options, its settings and its words. The other tests of whole runs are in runs/.
import server/scenarios {
  FakeResponse, Peers, peer_address, read_file_bytes, run_command, write_file,
}
import ./runs/commands { expect_plain_words, page_and_upload }
import ./runs/services { Services, script_device }

with scenarios

with Peers = Services {}

// Runs `scene` on a machine that has the program, and the fake desk's settings.
pub fn with_services(scene: fn()) {
  _ = peer_address("device")  // This creates the peer, so that a test can make it fail.
  variables: [Str] = ["DESK_URL={peer_address("desk")}", "DESK_TOKEN=placeholder-token"]
  scenarios.run(main, autostart: false, settings: variables, scene)
}

test "--interval sets the pace" {
  with_services(() => {
    expect page_and_upload(options: "--interval 2m").exit_code == 0
    expect 2m <= Peers.device_calls[1] - Peers.device_calls[0] <= 2m + 2s
  })
}

test "a bad option or setting exits with 2 before the device is asked" {
  with_services(() => {
    run = match each(0..6) {
      0 => run_command("C-1042")
      1 => run_command("--device device.example C-1042")
      2 => run_command("--device {peer_address("device")} ' '")
      3 => page_and_upload(options: "--interval 0s")
      4 => page_and_upload(before: "DESK_URL=nowhere")
      else => page_and_upload(before: "DESK_TOKEN=")
    }

    expect run.exit_code == 2 and Peers.device_calls.is_empty()
  })
}

test "a desk at a plain http address is blamed on DESK_URL" {
  with_services(() => {
    run = page_and_upload(before: "DESK_URL=http://desk.example")
    expect run.exit_code == 2 and Peers.device_calls.is_empty()
    expect run.stderr
      == "flashpager: can't start: DESK_URL has to be https, unless it's on this machine\n"
  })
}

test "whatever status the device or the desk gives, the message is in a technician's words" {
  status = each(each(200..=208), each(300..=308), each(400..=431), each(500..=511))
  replies = List.filled(5, FakeResponse { status, headers: [("location", "/elsewhere")] })
  with_services(() => {
    if each(true, false) { script_device(replies) } else { Peers.desk_replies = replies }
    expect_plain_words(page_and_upload())
  })
}

test "a message about the desk's settings blames the one that's wrong, in a technician's words" {
  (url, is_allowed) = each(
    ("https://desk.example", true),
    ("http://LOCALHOST:8080", true),
    ("http://127.0.0.2", true),
    ("http://[::1]:8080", true),
    ("HTTP://desk.example:443", false),
    ("ws://desk.example", false),
    ("http://10.0.0.1", false),
    ("http://[2001:db8::1]", false),
    ("http://localhost.example", false),
  )
  with_services(() => {
    run = page_and_upload(before: "DESK_URL={url} DESK_TOKEN=")
    expect run.exit_code == 2
    expect run.stderr.contains("DESK_TOKEN") == is_allowed
    expect run.stderr.contains("DESK_URL") == not is_allowed
    expect_plain_words(run)
  })
}

test "a wrong mix of options, or a file that can't be used, exits with 2 before any request" {
  (arguments, named) = each(
    ("--device URL --file notes.txt", "notes.txt"),
    ("--device URL --file notes.txt C-1", "notes.txt"),
    ("--file notes.txt --partial C-1", "notes.txt"),
    ("--device URL --file absent/pump4.log", "pump4.log"),
    ("--file pump4.log C-1", "pump4.log"),
    ("--device URL --file pump4.log --partial", "--partial"),
    ("--device URL --file pump4.log --partial C-1", "--partial"),
    ("--device URL --partial C-1", "--partial"),
    ("--partial C-1", "--file"),
    ("--file pump4.log", "CASE"),
    ("--file pump4.log --partial", "CASE"),
    ("--device URL", "CASE"),
    ("C-1", "--device"),
    ("--device device.example --file pump4.log", "--device"),
    ("--device URL --file pump4.log ' '", "CASE"),
    ("DESK_TOKEN= --device URL --file pump4.log C-1", "DESK_TOKEN"),
    ("--device URL --file pump4.log --reads 48", "needs --every"),
    ("--device URL --file pump4.log --every 15m", "needs --reads"),
    ("--device URL --reads 48 --every 15m C-1", "need --file"),
    ("--device URL --reads 48 --every 15m", "need --file"),
    ("--file pump4.log --reads 48 --every 15m C-1", "need --device"),
    ("--file pump4.log --reads 48 --every 15m --partial C-1", "need --device"),
    (
      "--device URL --file pump4.log --reads {each("0", "-1", "10001", "1.5", "x")} --every 1s",
      "--reads",
    ),
    (
      "--device URL --file pump4.log --reads 2 --every {each("0s", "-1s", "8785h", "15")}",
      "--every",
    ),
    ("--device URL --file notes.txt --reads 2 --every 1s", "notes.txt"),
    ("DESK_TOKEN= --device URL --file pump4.log --reads 2 --every 1s C-1", "DESK_TOKEN"),
  )
  notes = "Pump 4 trips at night.\nCall back on Monday.\n"
  with_services(() => {
    write_file("notes.txt", notes)
    run = run_command(arguments.replace("URL", peer_address("device")))
    expect run.exit_code == 2 and run.stdout == "" and run.stderr.contains(named)
    expect Peers.device_calls.is_empty() and Peers.upload_tries == 0
    expect read_file_bytes("notes.txt") == notes.bytes
    expect read_file_bytes("pump4.log") is none and read_file_bytes("absent/pump4.log") is none
  })
}

test "with repeated reads, a file that's bad from the start exits with 2, and nothing changes" {
  file = each("archive.jsonl", "logs", "removed/pump4.log", "notes.txt/pump4.log")
  files = [
    (
      "archive.jsonl",
      `{"sequence":7,"event":"boot"}` + "\n" + `{"sequence":8,"event":"idle"}` + "\n",
    ),
    ("logs/notes.txt", "Pump 4 trips at night.\n"),
    ("notes.txt", "Pump 4 trips at night.\n"),
  ]
  with_services(() => {
    for (name, text) in files { write_file(name, text) }
    run = run_command("--device {peer_address("device")} --file {file} --reads 48 --every 15m")
    expect run.exit_code == 2 and run.stdout == "" and run.stderr.contains(file)
    expect Peers.device_calls.is_empty() and read_file_bytes("removed/pump4.log") is none
    for (name, text) in files { expect read_file_bytes(name) == text.bytes }
  })
}
