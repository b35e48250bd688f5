// The club's members, and how a connection shows that it belongs to one of them.
import json
import settings
import server/auth
import server/config
import server/rules

const max_name_size = 40

// A token's length is all that stops guessing. server/auth_throttle wouldn't help, since it doesn't
// limit a private network.
const min_token_size = 16
pub const max_token_size = 1_000

// A name is sent as one word of a line, and ends up on other children's screens.
pub type Name = Text where is_name(it)

fn is_name(text: Str) -> Bool {
  1 <= text.size <= max_name_size
    and text.chars.all(c => not (c.is_space() or c.is_unsafe_to_print()))
}

// A token is sent as one word of a line too.
fn is_token(text: Str) -> Bool {
  min_token_size <= text.size <= max_token_size and not text.chars.any(c => c.is_space())
}

pub type Club { tokens: config.Tokens }

pub fn from_env() -> Club {
  tokens = config.tokens_from_env("TOKENS")

  // Without its comma, the next child's pair would pass for part of a token.
  listed = listed_tokens() else fail settings.invalid(
    "TOKENS",
    "a pair has a second colon. Pairs are separated by commas, and only the JSON form can hold a token with a colon",
  )

  if not tokens.names().all(name => is_name(name)) {
    fail settings.invalid("TOKENS", "each name has to be one word of up to {max_name_size} bytes")
  }

  if not listed.all(token => is_token(token)) {
    fail settings.invalid(
      "TOKENS",
      "each token has to be one word of {min_token_size} to {max_token_size} bytes",
    )
  }

  if listed.size != tokens.names().size {
    fail settings.invalid("TOKENS", "two children have the same name, so they'd share a stretch")
  }

  Club { tokens }
}

// config.Tokens only keeps hashes, so this reads TOKENS again, once the library has accepted it.
// Returns none if a pair has a second colon.
fn listed_tokens() -> List<Text>? {
  secret = settings.secret("TOKENS") else panic("TOKENS is set")
  text = Str(secret.expose())
  if text.trim().starts_with("\{") {
    names = json.try_decode<Map<Text, Text>>(text) else panic("TOKENS maps tokens to names")
    return names.keys()
  }

  var tokens = List<Text>()
  for pair in text.split(',') {
    [_, token] = pair.split(':').list() else return none
    tokens.push(token)
  }

  tokens
}

// A child who has given their token. Only `sign_in` makes one. A change that's made by `author` is
// theirs, as the store's rules see it.
pub check Child { pub name: Name, pub author: rules.Actor<Text> }

// Returns none if the token isn't anyone's.
pub fn Club.sign_in(self, token: Str) -> Child? {
  // **Too long to guess.** A short token signs nobody in, whatever TOKENS says.
  claim if result is not none { token.size >= 16 }

  // **The token's owner.** A child has the name that the library found for their token.
  claim if result is some(child) {
    any auth.verify_token_text(given, _) returned some(found) {
      given == token and found.id == child.name
    }
  }

  if not is_token(token) { return none }
  verified = try auth.verify_token_text(token, @tokens)
  Child {
    name: Name.of(verified.id) else panic("names are checked at startup"),
    author: rules.verified_user(verified.with_stamp("")),  // There's no session for a stamp to end.
  }
}
