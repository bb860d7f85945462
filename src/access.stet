// Who may do what. Maintainers' tokens come from a setting.
import server/auth
import server/config
import server/http

pub const maintainer_role = 1

pub type Maintainer = http.Staff<Text>

pub fn sign_in(maintainers: config.Tokens, request: http.SignInRequest) -> auth.SignIn<Text> {
  auth.by_proof(auth.verify_token(request.bearer(), maintainers), maintainer_role)
}
