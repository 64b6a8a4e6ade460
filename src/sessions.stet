// Whether a connection is a teacher's. Only this module can make it one.
import net
import server/auth_throttle
import server/config
import ./rejection { Rejection }

pub type Session { pub readonly is_teacher: Bool }

pub fn Session.new() -> Session { Session { is_teacher: false } }

// Returns the teacher's name.
pub fn Session.sign_in(edit self, socket: net.Conn, token: Str, teachers: config.Tokens) -> Text {
  teacher = match auth_throttle.verify_token_text(socket, token, teachers) {
    :valid(name) => name
    :invalid => fail Rejection.bad_token
    :try_later => fail Rejection.busy
  }

  @is_teacher = true
  teacher
}
