// What stops one child from using up the server.
import server/scenarios { checkpoint, close, wait, write_bytes }
import ./steps { arrive, send, send_all, sign_in, with_server }

with scenarios

// ## The allowance of requests

const busy = "error busy that's too many requests, so wait a second"

// Sends these requests in one go, and returns their replies without any updates.
fn replies_to(connection: Str, requests: [Str]) -> List<Text> {
  text = send(connection, requests.join("\n"))
  text.lines().filter(line => line.cut(' ').0 is "ok" | "error").map(line => Text(line))
}

test "a child who floods the server is slowed down, and the others aren't" {
  with_server(() => {
    arrive(["ann", "bo"])
    replies = send("ann", "draw turn 1\n".repeat(120) + "draw turn 2").lines()
    expect replies[..100].all(reply => reply == "ok")
    expect replies[120] == busy
    expect send("bo", "draw turn 3") == "ok"
    expect send("bo", "show ann") == "ok turn 1"
    wait(1s)
    expect send("ann", "draw turn 2") == "ok"
  })
}

// A save takes time, in which an allowance grows back. So these two tests spend it on requests that
// save nothing.
test "every costly request comes out of one allowance, and one that's refused changes nothing" {
  (spent_on, served) = each(
    ("draw ]", "error broken"),
    ("try ]", "error broken"),
    ("preview", "ok"),
    ("aim 2", "error missing"),
    ("keep", "error stale"),
    ("watch", "ok"),
    ("picture", "ok"),
  )
  costly = ["draw ]", "draw turn 1", "try turn 1", "preview", "aim 1", "keep", "watch", "picture"]
  with_server(() => {
    arrive(["ann", "bo", "cy"])
    for child in ["ann", "cy"] { send_all(child, ["try forward 1"]) }
    send_all("bo", ["draw turn 1"])  // Now both trials are stale.
    wait(1s)

    replies = replies_to("ann", List.filled(100, spent_on) + costly + ["show"])
    expect replies[..100].all(reply => reply.starts_with(served))
    expect replies[100..108].all(reply => reply == busy)
    expect replies[108..] == ["error missing nobody of that name has a stretch"]  // `show` is free.
    expect send("cy", spent_on).starts_with(served)

    send_all("bo", ["draw turn 0"])
    wait(1s)
    expect replies_to("ann", ["keep", "show"]) == ["ok", "ok forward 1"]
  })
}

test "a child's connections share an allowance, which grows back by ten a second" {
  with_server(() => {
    for device in ["desk", "laptop"] { sign_in(device, "ann") }
    flood = "draw ]\n".repeat(100).trim_end()
    began = checkpoint().at
    expect send("desk", flood).count("error broken") == 100
    wait(Duration.from_ms(began + 3_050 - checkpoint().at))
    expect send("laptop", flood).count("error broken") == 30
  })
}

// ## Connections

test "a child has eight connections, and gets one back however it ends" {
  ending = each("bye", "dropped", "unfinished line", "unread updates")
  with_server(() => {
    for i in 0..8 { sign_in("ann {i}", "ann") }
    refusal = "error busy you have 8 connections, so close one"
    reply = write_bytes("ninth", "hello ann-0123456789abcdef\ndraw turn 1\n", 1s)
    expect reply.bytes() == "{refusal}\n" and reply.is_closed()

    arrive(["bo"])
    match ending {
      "bye" => expect send("ann 0", "bye") == "ok"
      "dropped" => close("ann 0")
      "unfinished line" => _ = write_bytes("ann 0", "draw forw", 1s)
      else => {
        _ = send("ann 0", "watch")
        for length in 100..110 {
          expect send("bo", "draw repeat 2500 [forward {length}]") == "ok"
        }
      }
    }

    wait(3m)
    sign_in("another", "ann")
    expect send("another", "show").starts_with("error missing")
    expect send("one more", "hello ann-0123456789abcdef") == refusal
  })
}
