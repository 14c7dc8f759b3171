import random
import server/account
import server/db
import server/members
import server/members_sql
import server/scenarios
import server/test_db
import ./scenes/steps { password, try_log_in, with_server }

with scenarios

// Makes an account for each, named as `accounts.sign_up` would name it. Its key has to be what the
// library looks it up by, and the first `sign_ins` of them have to sign in as they were typed.
fn expect_keys_of_accounts(names: [Text], sign_ins: Size = 0) {
  emails = List
    .filled_by(names.size, i => Text("{names[i]}@{i}.example.com"))
    .filter(email => account.is_email(email))
  expect emails.size > names.size * 9 / 10
  accounts = members_sql.Accounts { options: members.Options { names: :emails } }
  with_server(() => {
    with db.Pool = db.new_pool(), db.Db = test_db.of_scene() {
      hash = members.hash_password(password, accounts)
      db.transaction(tx => {
        for email in emails {
          _ = members.add_account(edit tx, email.lower_ascii(), hash, accounts)
        }
      })
    }

    saved = test_db.rows("select login_name from st_member").filter_map(row => row[0])
    expect saved.sorted() == emails.map(email => key(email)).sorted()
    for email in emails.first_items(sign_ins) { expect try_log_in(email, password).status() == 201 }
  })
}

// Those that have another case or another form. Korean syllables are all made by one rule.
fn changeable_chars() -> List<Char> {
  List
    .filled_by(0x30000, code => code)
    .filter_map(code => Char.of(u32(code)))
    .filter(char => char is not '\u{ac20}'..='\u{d7a3}')
    .filter(
      char => unicode.fold_char(char) != char
        or unicode.upper_char(char) != char
        or unicode.nfd("{char}") != "{char}"
    )
}

test "an address has its account's key, whichever character is in it" {
  set_time_limit(5m)
  expect_keys_of_accounts(changeable_chars().map(char => Text("É{char}")))
}

test "and so it does with accents, and characters that combine or pass for ASCII" {
  set_time_limit(5m)
  awkward = "IiJjKkSsſẛǰİıΑαᾳΣς\u{212a}\u{37e}\u{1fef}\u{1100}\u{1161}\u{301}\u{307}\u{308}\u{30c}\u{323}\u{328}\u{345}".char_list()
  chars = changeable_chars()
  var rng = random.new(1), names = List<Text>()
  for _ in 0..2_000 {
    var name = ""
    for _ in 0..=rng.below(5) {
      name.push_char(
        if rng.below(4) == 0 {
          chars[rng.below(chars.size)]
        } else {
          awkward[rng.below(awkward.size)]
        }
      )
    }

    names.push(name)
  }

  expect_keys_of_accounts(names, sign_ins: 300)
}
