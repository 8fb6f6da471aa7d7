// Who is calling. Planners say where the tapes belong, and operators move them.
import server/auth
import server/config
import server/http

const operator_role = 0
pub const planner_role = 1

pub type Planner = http.Staff<Text>

pub type Roster { planners: config.Tokens, operators: config.Tokens }

pub fn Roster.from_settings() -> Roster {
  Roster {
    planners: config.tokens_from_env("PLANNER_TOKENS"),
    operators: config.tokens_from_env("OPERATOR_TOKENS"),
  }
}

pub fn Roster.sign_in(self, request: http.SignInRequest) -> auth.SignIn<Text> {
  if auth.verify_token(request.bearer(), @planners) is some(proof) {
    return auth.by_proof(proof, planner_role)
  }

  auth.by_proof(auth.verify_token(request.bearer(), @operators), operator_role)
}
