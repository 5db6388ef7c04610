// Signing sailors up, and signing their devices in.
import json
import server/scenarios { TestClient, anonymous, as_user }
import ./server { second_port, start_second_copy }

pub const first_password = "fair winds, following seas"
pub const second_password = "red sky at night, sailor"

pub fn credentials(name: Str, password: Str = first_password) -> Text {
  json.object().put("name", name).put("password", password).finish()
}

pub fn passwords(password: Str = first_password, new_password: Str = second_password) -> Text {
  json.object().put("password", password).put("new_password", new_password).finish()
}

pub fn sign_up(name: Str) -> TestClient {
  as_user(name).with_login(anonymous().post("/accounts", credentials(name)))
}

pub fn sign_in(name: Str, password: Str = first_password) -> TestClient {
  as_user(name).with_login(anonymous().post("/sessions", credentials(name, password)))
}

pub const ipad =
  "Mozilla/5.0 (iPad; CPU OS 17_0 like Mac OS X) AppleWebKit/605.1.15 Version/17.0 Safari/604.1"

pub fn sign_in_on_tablet(name: Str) -> TestClient {
  tablet = as_user(name).with_header("user-agent", ipad)
  tablet.with_login(tablet.post("/sessions", credentials(name)))
}

pub fn devices_on_two_copies() -> (TestClient, TestClient) {
  start_second_copy()
  (sign_up("ann"), sign_in_on_tablet("ann").with_port(second_port))
}

pub fn session_id(device: TestClient) -> Text {
  sessions = device.get("/sessions")
  for at in 0..sessions.int_at("items.size") {
    if sessions.json_at("items.{at}.is_current") == "true" {
      return sessions.text_at("items.{at}.id")
    }
  }

  panic("a device that's signed in has a session")
}

pub fn is_signed_in(device: TestClient) -> Bool { device.get("/waypoints").status() == 200 }

// After this, any of a sailor's devices can sign out any other.
pub fn let_ten_minutes_pass() { scenarios.move_clock(10m) }
