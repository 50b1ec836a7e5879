// How a run ends for each kind of reply from the desk.
import server/scenarios { FakeResponse, Peers, set_peer }
import ../fake_flash { Flash }
import ../main { with_services }
import ./commands { page_and_upload }
import ./services { Services, expect_faithful }

with scenarios
with Peers = Services {}

test "an upload that certainly didn't happen exits with 3" {
  with_services(() => {
    set_peer("desk", each(:down, :status(401), :status(413), :status(429)))
    run = page_and_upload()
    expect run.exit_code == 3 and run.stdout == "" and not run.stderr.contains("placeholder-token")
  })
}

test "an upload that may have happened exits with 4" {
  with_services(() => {
    set_peer("desk", each(:stall, :drop, :status(500)))
    run = page_and_upload()
    expect run.exit_code == 4 and run.stdout == "" and run.stderr.contains("check the case")
  })
}

test "a desk whose replies come too late files the archive once" {
  with_services(() => {
    set_peer("desk", :slow(2m))
    expect page_and_upload().exit_code == 4 and Peers.uploads.size == 1
  })
}

test "a redirect or a conflict isn't a confirmation" {
  (status, exit_code) = each((302, 4), (303, 4), (307, 4), (409, 3))
  with_services(() => {
    Peers.desk_replies.push(FakeResponse { status, headers: [("location", "/sign-in")] })
    run = page_and_upload()
    expect run.exit_code == exit_code and run.stdout == "" and Peers.upload_tries == 1
  })
}

test "a web page isn't a confirmation, and isn't tried again" {
  (status, content_type) = each((200, "text/html; charset=utf-8"), (203, "TEXT/HTML"))
  with_services(() => {
    Peers.desk_replies.push(FakeResponse { status, headers: [("content-type", content_type)] })
    run = page_and_upload(options: each("", "--file F"))
    expect run.exit_code == 4 and run.stdout == "" and Peers.upload_tries == 1
    expect run.stderr.ends_with(": a web page came back, perhaps for signing in\n")
  })
}

test "any other 2xx is a confirmation" {
  (status, content_type) = each((201, "text/html"), (204, "text/html"), (200, "application/json"))
  with_services(() => {
    Peers.desk_replies.push(FakeResponse { status, headers: [("content-type", content_type)] })
    expect page_and_upload().exit_code == 0 and Peers.upload_tries == 1
  })
}

test "a desk that says it already has this upload has confirmed it" {
  with_services(() => {
    Peers.desk_replies = [
      FakeResponse { status: 0 },
      FakeResponse { status: 409, headers: [("x-already-done", "1")] },
    ]
    expect page_and_upload().exit_code == 0 and Peers.upload_tries == 2
  })
}

test "an archive of several pieces is sent whole at each try, up to five times"
    with Peers = Services { flash: Flash { oldest: 64_000, size: 4000, page_size: 2000 } } {
  with_services(() => {
    Peers.desk_replies = [429, 500, 502, 503].map(status => FakeResponse { status })
    is_last_try_lost = each(false, true)
    if is_last_try_lost { Peers.desk_replies.push(FakeResponse { status: 504 }) }

    expect page_and_upload().exit_code == if is_last_try_lost { 4 } else { 0 }
    expect Peers.upload_tries == 5 and Peers.uploads.size == 1
    for _, upload in Peers.uploads {
      expect upload.archive.size > 2 * 65_536
      expect_faithful(upload)
    }
  })
}

test "a desk that asks for minutes of waiting ends the run" {
  with_services(() => {
    Peers.desk_replies.push(FakeResponse { status: 429, headers: [("retry-after", "600")] })
    expect page_and_upload().exit_code == 3 and Peers.upload_tries == 1
  })
}
