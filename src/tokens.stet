// Reads the students' names and tokens from the setting TOKENS.
import json
import settings
import server/config
import ./protocol { max_token_size }
import ./stars { Name }

// Fails unless each student could log in with their token. No message shows a token.
pub fn load_tokens() -> config.Tokens {
  // This comes first, since `config` refuses some of these tokens without saying whose they are.
  for (name, token) in list_tokens(settings.secret("TOKENS")?.expose() else "") {
    // What isn't a name may be part of a token.
    if Name.of(name) is some(student) and not protocol.can_send_token(token) {
      fail config.exit_error(
        2,
        "in TOKENS, the token for {student} must be 1 to {max_token_size} bytes, with no spaces",
      )
    }
  }

  tokens = config.tokens_from_env("TOKENS")
  if tokens.names().any(name => Name.of(name) is none) {
    fail config.exit_error(2, "a name in TOKENS must be 1 to 64 ASCII characters, and no spaces")
  }

  tokens
}

// Returns each name with its token, which `config.Tokens` keeps only a hash of. This reads both of
// the forms that `config` does, and leaves it to refuse what's malformed.
fn list_tokens(setting: Str) -> List<(Text, Text)> {
  // Only the JSON form can have a quote.
  if setting.has('"') {
    owners = json.try_decode<Map<Text, Text>>(setting) else return []
    return owners.map((token, name) => (name, token))
  }

  setting.split(',').filter_map(pair => {
    (name, token) = pair.cut(':')
    (Text(name), Text(try token))
  })
}
