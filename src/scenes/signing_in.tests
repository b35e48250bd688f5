// A connection's first line, and keeping its token secret.
import server/scenarios { checkpoint, count_files_containing, start, write_bytes }
import ./steps { arrive, send, tokens, with_server }

with scenarios

test "nothing runs without a right token" {
  with_server(() => {
    for (hello, error) in [
      ("hello ann", "error token that isn't anyone's token\n"),
      ("hello", "error hello begin with hello and your token\n"),
      ("draw forward 1", "error hello begin with hello and your token\n"),
    ] {
      reply = write_bytes(hello, "{hello}\ndraw forward 1\n", 1s)
      expect reply.bytes() == error and reply.is_closed()
    }

    arrive(["ann"])
    expect send("ann", "show").starts_with("error missing")
  })
}

test "a first line that's too long is told why the connection closes" {
  with_server(() => {
    reply = write_bytes("ann", "draw " + "forward 1 ".repeat(200) + "\n", 1s)
    expect reply.bytes() == "error hello begin with hello and your token\n" and reply.is_closed()
  })
}

// Ann types her token in every wrong place, while Bo watches and asks for all that he can. Returns
// everything that anyone was sent.
fn replies_when_anns_token_is(secret: Str) -> List<Text> {
  var replies = List<Text>()
  with_server(() => {
    since = checkpoint()
    start([tokens.replace("ann-0123456789abcdef", secret)])
    arrive(["bo"])
    replies.push(send("bo", "watch"))
    for i, slip in [secret[..], "hello {secret}x", "hello ann {secret}", "hello ann"] {
      replies.push(send("slip {i}", slip))
    }

    expect send("ann", "hello {secret}") == "ok ann"
    for verb in [
      "hello", "draw", "draw forward", "draw repeat 2 [", "try", "aim", "show", "watch", "",
    ] {
      replies.push(send("ann", "{verb} {secret}"))
    }

    expect send("ann", "draw forward 10") == "ok"
    for request in ["show ann", "picture", "watch"] { replies.push(send("bo", request)) }

    expect since.places_reached(secret).is_empty()
    expect count_files_containing(secret) == 0
  })

  replies
}

test "no reply depends on what a token is, and it's never logged or saved" {
  expect replies_when_anns_token_is("first-secret-of-anns")
    == replies_when_anns_token_is("another-and-much-longer-one")
}
