import client
import fake_net
import test_peers { Step, with_peers }
import ./archive { Archive, Record }

with fake_net, Http = client.new_pool(quiet: true)

// A later release has to give a saved read the same key. This one was worked out with Python.
test "a key from the contents never changes" {
  expect "{key_of(["C-1", `{}`, ""])}" == "3bb5ea8a-3ee7-8f13-8839-d85bfcfdc943"
}

test "other parts have another key" (first: List<Text>, second: List<Text>) {
  expect (key_of(first.map(part => part[..])) == key_of(second.map(part => part[..])))
    == (first == second)
}

test "text that moves from one part to the next changes the key" {
  expect key_of(["C-1", "2"]) != key_of(["C-", "12"])
}

// When a desk answers: once it has the whole form, or as soon as it has the headers. It then reads
// the rest, or doesn't.
type Timing = after_form | early | early_and_deaf

// How a reply's body ends.
type Ending = whole | cut | stalled | unmarked

data Reply {
  status: Int,
  headers: Text = "",
  ending: Ending = :whole,
  timing: Timing = :after_form,
  hang_up_ms: Int = 0,  // how long it waits to end a body that's cut or unmarked
}

fn Reply.steps(self) -> List<Step> {
  length = match @ending {
    :whole => "content-length: 6\r\n"
    :cut | :stalled => "content-length: 99\r\n"
    :unmarked => ""
  }

  head = "HTTP/1.1 {@status} X\r\n{@headers}"
  var steps: List<Step> = [
    test_peers.send(0, if @status == 204 { "{head}\r\n" } else { "{head}{length}\r\n<html>" }),
  ]
  if @ending is :cut | :unmarked {
    steps.push(Step { after_ms: @hang_up_ms, action: :shutdown })
  }

  if @timing is :early_and_deaf {
    steps.push(Step { action: :limit_reads(limit: 0, every: 1000) })
  }

  steps
}

type Outcome = confirmed | refused | unconfirmed

fn upload_outcome(size: Int) -> Outcome {
  var archive = Archive.new()
  archive.add(Record { sequence: 1, event: "x".repeat(size) })
  desk = Desk { api: web.Client { site: web.site("http://desk:80"), timeout: 1m } }
  desk.upload("C-1", Reading { archive, is_finished: true }, :contents) catch e {
    return if e.had_no_effect() { :refused } else { :unconfirmed }
  }

  :confirmed
}

// Uploads an event of `size` bytes to a desk whose last reply repeats, and counts the tries. Where
// there's no reply, the connection is reset.
fn upload_to(replies: [Reply?], size: Int) -> (Outcome, Int) {
  var answered = Set<Text>()
  run = with_peers(
    1h,
    [test_peers.Server { port: 80 }],
    [],
    (event, received) => {
      if answered.has(event.peer) { return [] }
      reply = replies[min(answered.size, replies.size - 1)]
      has_enough = if reply?.timing is some(:early | :early_and_deaf) {
        received.contains("\r\n\r\n")
      } else {
        received.ends_with("--\r\n")
      }

      if not has_enough { return [] }
      answered.add(event.peer)
      reply?.steps() else [Step { action: :reset }]
    },
    () => upload_outcome(size),
  )

  (run.result else panic("an upload ends"), answered.size)
}

// More than the network holds, so that an early reply comes while the form is being sent.
const large_size = 1_000_000

table ContentType | headers: Str                            | is_html: Bool {
  absent          | ""                                      | false
  json            | "Content-Type: application/json\r\n"    | false
  like_html       | "Content-Type: text/html-sandboxed\r\n" | false
  html_in_note    | "Content-Type: text/plain; was=text/html\r\n" | false
  html            | "content-type:text/html\r\n"            | true
  loud_html       | "CONTENT-TYPE: Text/HTML ;charset=UTF-8\r\n" | true
  html_second     | "Content-Type: application/json\r\nContent-Type: text/html\r\n" | true
}

type Success = Int where 200 <= it <= 208

test "a 2xx to a whole form confirms unless it's a web page, however and whenever it comes" (
  status: Success,
  content_type: ContentType,
  ending: Ending,
  is_early: Bool,
) {
  timing: Timing = if is_early { :early } else { :after_form }
  is_web_page = content_type.is_html and status is not 201 | 204
  size = each(1, large_size)

  // A hang-up at once would race with a small form. That makes no difference to a web page.
  hang_up_ms = if size == 1 and not is_web_page { 1000 } else { 0 }
  reply = Reply { status, headers: content_type.headers, ending, timing, hang_up_ms }
  if is_early and size == large_size and ending is :cut | :unmarked {
    // The desk has hung up on the form, so it can't have filed it.
    expect upload_to([reply], size) == (:unconfirmed, if status is 201 | 204 { 5 } else { 1 })
  } else {
    expect upload_to([reply], size)
      == (if is_web_page { Outcome.unconfirmed } else { :confirmed }, 1)
  }
}

test "a 200 whose headers can't be seen may be a web page, so it isn't tried again" {
  html = ContentType.html.headers
  reply = if each(true, false) {
    Reply { status: 200, headers: html, timing: :early_and_deaf }
  } else {
    Reply { status: 200, headers: "padding: {"x".repeat(300_000)}\r\n{html}" }
  }

  expect upload_to([reply], large_size) == (:unconfirmed, 1)
}

table Mark | headers: Str                | outcome: Outcome {
  done     | "X-Already-Done: 1\r\n"     | :confirmed
  unclear  | "X-Already-Done: maybe\r\n" | :unconfirmed
  unmarked | ""                          | :refused
}

test "what a 409 means doesn't depend on when it comes, or on the upload's size" (
  mark: Mark,
  ending: Ending,
  timing: Timing,
  is_first_reply_lost: Bool,
) {
  reply = Reply { status: 409, headers: mark.headers, ending, timing }
  size = each(1, large_size)
  if is_first_reply_lost {
    expect upload_to([none, reply], size)
      == (if mark is :done { Outcome.confirmed } else { :unconfirmed }, 2)
  } else {
    expect upload_to([reply], size) == (mark.outcome, 1)
  }
}

test "no other refusal confirms an upload, whatever its headers say" (timing: Timing) {
  reply = Reply { status: each(303, 400, 408, 410, 500), headers: Mark.done.headers, timing }
  expect upload_to([reply], large_size).0 is not :confirmed
}
