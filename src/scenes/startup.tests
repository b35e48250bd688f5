// The page and the club that the server starts with, the ones that it refuses, and how it stops.
import json
import server/scenarios { checkpoint, send_sigterm, start, write_file }
import ./steps { arrive, send, tokens, with_meadow, with_page, with_server }

with scenarios

// Stops the server, and starts it with these settings changed. Returns the moment in between.
fn restart(settings: [Text]) -> scenarios.Checkpoint {
  send_sigterm()
  since = checkpoint()
  start(settings)
  since
}

// The server has to exit as it does for a bad setting, and log the reason but not a token.
fn check_wont_start(settings: [Text], reason: Str) {
  since = restart(settings)
  expect since.exit_codes() == [2] and since.was_logged(reason)
  expect since.places_reached("0123456789").is_empty() and since.output() == ""
}

// ## The page

test "with no page of its own, the club draws on the meadow" {
  with_meadow(() => {
    arrive(["ann"])
    lines = send("ann", "watch").lines()
    expect lines[2] == "star 1 0 150 15" and lines[11..] == ["score 0 5 0 playing"]
  })
}

test "a pond after a comment is in the game, if the page's lines end in a carriage return" {
  with_page("star 0 150 15 # first\rpond 0 50 10\r", () => {
    arrive(["ann"])
    expect send("ann", "try forward 150")
      == "ok score 1 1 1 playing; end 0 150 0; moves 0; +star 1 ann; +pond 2 ann"
  })
}

test "a form feed or U+2028 doesn't end a page's comment" {
  gap = each("\u{c}", "\u{2028}")
  with_page("star 0 150 15 # first{gap}pond 0 50 10", () => {
    arrive(["ann"])
    expect send("ann", "try forward 150") == "ok score 1 1 0 won; end 0 150 0; moves 0; +star 1 ann"
  })
}

test "the server won't start with a mistake in its page" {
  with_page("star 1 2", autostart: false, () => check_wont_start([], "line 1 "))
}

test "a mistake in a page is put down to the right line, if its line endings are mixed" {
  with_server(() => {
    write_file("small.page", "star 0 150 15\r\npond 0 50 10\rlake\n")
    check_wont_start([], "line 3 ")
  })
}

// ## Pairs in TOKENS

test "the server won't start if TOKENS has a space in place of a comma" {
  with_server(() => {
    check_wont_start(["TOKENS=ann:ann-0123456789abcdef bo:bo-0123456789abcdef"], "commas")
  })
}

test "the server won't start if a pair has a second colon, and says why without a token" {
  slip = each(";", "|")
  with_server(() => {
    check_wont_start(["TOKENS=ann:ann-0123456789abcdef{slip}bo:bo-0123456789abcdef"], "commas")
  })
}

test "whatever is typed between two pairs, every child can sign in or the leader is told why not" {
  typed = List.filled_by(0x7f, i => "{Char(u8(i + 1))}") + ["", ", ", "; ", ",,", " and ", "，"]
  slip = typed[each(0..typed.size)]
  (first, second) = each((slip[..], ","), (",", slip[..]))
  with_server(() => {
    since = restart([tokens.replace(",bo", "{first}bo").replace(",cy", "{second}cy")])
    if since.exit_codes().is_empty() {
      arrive(["ann", "bo", "cy"])
    } else {
      expect slip != "," and since.exit_codes() == [2] and since.was_logged("commas")
    }

    expect since.places_reached("0123456789").is_empty()
  })
}

test "in the JSON form, a token can have a colon" {
  with_server(() => {
    start([`TOKENS={"ann:0123456789abcdef":"ann"}`])
    expect send("ann", "hello ann:0123456789abcdef") == "ok ann"
  })
}

// ## Names and tokens

// Restarts the server with these names and tokens, and returns whether it accepted them. The test
// runs once for each way to write TOKENS.
fn starts_with_club(members: [(Text, Text)]) -> Bool {
  pairs = members.map(((name, token)) => "{name}:{token}").join(",")
  entries = members.map(((name, token)) => "{json.quote(token)}: {json.quote(name)}").join(", ")

  since = restart(["TOKENS=" + each(pairs, " \{{entries}}")])
  expect since.exit_codes() is [] | [2]
  since.exit_codes().is_empty()
}

test "the server won't start with a name that isn't one word" {
  with_server(() => {
    check_wont_start(["TOKENS=ann lee:0123456789abcdef"], "each name has to be one word")
  })
}

test "the server won't start if two children have one name" {
  with_server(() => {
    check_wont_start(["TOKENS=sam:the-token-of-sam-lee,sam:the-token-of-sam-roy"], "the same name")
  })
}

test "the server won't start if two children have one token" {
  with_server(() => {
    check_wont_start(["TOKENS=ann:0123456789abcdef,bo:0123456789abcdef"], "repeated")
  })
}

test "in any club that's accepted, each child has a stretch of their own" {
  // Each child after the first may have a new name, or share one with any earlier child.
  names: List<Text> = ["sam", each("sam", "Sam"), each("sam", "Sam", "sam2")]
  members = List.filled_by(3, i => (names[i], "the-token-of-child-{i}"))
  with_server(() => {
    if not starts_with_club(members) {
      expect Set.of(names).size < 3
      return
    }

    for i, (name, token) in members {
      expect send(token, "hello {token}\ndraw turn {i}") == "ok {name}\nok"
    }

    for i, (_, token) in members { expect send(token, "show") == "ok turn {i}" }
  })
}

test "a token that's short enough to guess isn't accepted" {
  token: Text = each("7319", "0123456789abcde", "0123456789abcdef")
  with_server(() => {
    expect starts_with_club([("bo", "bo-0123456789abcdef"), ("ann", token)]) == (token.size >= 16)
  })
}

fn check_signs_in_if_accepted(token: Str) {
  with_server(() => {
    if starts_with_club([("ann", token)]) {
      expect send("ann", "hello {token}") == "ok ann"
    } else {
      expect token.size > 1_000 or not token.bytes.all(byte => byte.is_letter() or byte.is_digit())
    }
  })
}

test "a token that's accepted can sign in, whatever is in it" {
  odd = Char(u8(each(1..=0xa0)))
  check_signs_in_if_accepted("0123456789{odd}abcdef")
}

test "a token that's accepted can sign in, however long it is" {
  check_signs_in_if_accepted("x".repeat(each(1_000, 1_001, 1_018, 1_019, 16_384)))
}

// ## Stopping

test "a shutdown doesn't wait for an idle child, or for a watcher" {
  with_server(() => {
    arrive(["ann", "bo"])
    _ = send("bo", "watch")
    since = checkpoint()
    send_sigterm()
    expect since.exit_codes() == [0]
    expect checkpoint().at - since.at < 1000
  })
}
