import server/scenarios { as_user }
import ./steps { mailed_code, sign_up, try_log_in, try_sign_up, with_server }

with scenarios

test "an account needs the code that was mailed to its own address" {
  with_server(() => {
    code = mailed_code("eve@example.com")
    expect try_sign_up("ann@example.com", code).status() == 403
    expect try_sign_up("eve@example.com", "aaaa-aaaa-aaaa").status() == 403
    expect try_sign_up("eve@example.com", code).status() == 201
  })
}

test "an address has one account, however it's capitalized" {
  with_server(() => {
    _ = sign_up("ann")
    expect try_sign_up("Ann@Example.com", mailed_code("Ann@Example.com")).status() == 409
    expect try_log_in("ANN@example.com", steps.password).status() == 201
  })
}

test "a session needs the password, and lasts until it's ended" {
  with_server(() => {
    _ = sign_up("ann")
    expect try_log_in("ann@example.com", "a wrong password").status() == 401
    ann = as_user("ann").with_login(try_log_in("ann@example.com", steps.password))
    expect ann.delete("/session").status() == 204
    expect ann.delete("/session").status() == 401
  })
}
