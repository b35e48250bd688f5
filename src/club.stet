// The club's members, and how a connection shows that it belongs to one of them.
import json
import net
import settings
import server/auth
import server/auth_throttle
import server/config
import server/rules

const max_name_size = 40

// A name is sent as one word of a line, and ends up on other children's screens.
pub type Name = Text where is_name(it)

fn is_name(text: Str) -> Bool {
  1 <= text.size <= max_name_size
    and text.chars.all(c => not (c.is_space() or c.is_unsafe_to_print()))
}

pub type Club { tokens: config.Tokens }

pub fn from_env() -> Club {
  tokens = config.tokens_from_env("TOKENS")
  if not tokens.names().all(name => is_name(name)) {
    fail settings.invalid("TOKENS", "each name has to be one word of up to {max_name_size} bytes")
  }

  if listed_tokens().size != tokens.names().size {
    fail settings.invalid("TOKENS", "two children have the same name, so they'd share a stretch")
  }

  Club { tokens }
}

// config.Tokens only keeps hashes, so this reads TOKENS again, once the library has accepted it.
fn listed_tokens() -> List<Text> {
  secret = settings.secret("TOKENS") else panic("TOKENS is set")
  text = Str(secret.expose())
  if text.trim().starts_with("\{") {
    names = json.try_decode<Map<Text, Text>>(text) else panic("TOKENS maps tokens to names")
    return names.keys()
  }

  text.split(',').map(pair => pair.cut(':').1 else panic("TOKENS has name:token pairs"))
}

// A child who has given their token. Only `sign_in` makes one. A change that's made by `author` is
// theirs, as the store's rules see it.
pub check Child { pub name: Name, pub author: rules.Actor<Text> }

pub type SignInError = wrong_token | try_later

pub fn Club.sign_in(self, socket: net.Conn, token: Str) -> Child {
  // **Too long to guess.** A short token signs nobody in, whatever TOKENS says.
  claim if succeeds { token.size >= 16 }

  match auth_throttle.verify_token_text(socket, token, @tokens) {
    :valid(name) => Child {
      name: Name.of(name) else panic("names are checked at startup"),
      author: @author_for(token),
    }
    :invalid => fail SignInError.wrong_token
    :try_later => fail SignInError.try_later
  }
}

// The throttle only gives a name, and the store needs evidence. This doesn't slow down guessing, so
// only call it with a token that the throttle has accepted.
fn Club.author_for(self, token: Str) -> rules.Actor<Text> {
  verified = auth.verify_token_text(token, @tokens) else panic("the token has been checked")
  rules.verified_user(verified.with_stamp(""))  // There's no session for a stamp to end.
}
