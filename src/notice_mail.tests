// A member chooses their own name, so these try any name in every email.
import ./rows { Promise, Request, Status, Variety }

// Both sides of a request have this name, and it has an open promise.
fn with_name(name: Str, status: Status) -> State {
  (now, today) = (Moment.epoch(), time.date(Moment.epoch()))
  var db = State {}
  for id in ["ann", "bo"] { db.names.put(id, name) }
  db.varieties.put("bean", Variety {
    name: "Bean",
    crop: :bean,
    last_sold: 2011,
    description: "",
    saving_tips: "",
    scarce_level: 1,
  })

  db.requests.put("asked", Request {
    asker_id: "bo",
    giver_id: "ann",
    listing_id: "anns",
    variety_id: "bean",
    purpose: :save_seed(today),
    message: "",
    asked_at: now,
    status,
    since: now,
  })

  db.promises.put("asked", Promise {
    grower_id: "bo",
    giver_id: "ann",
    variety_id: "bean",
    made_on: today,
    due: today,
  })

  db
}

fn email(db: State, news: News) -> Text {
  letter = write(db, "https://app.example", Notice { request_id: "asked", news }) else never
  "{letter.subject}\n{letter.text}"
}

fn email_with(name: Str, news: News) -> Text {
  email(with_name(name, if news is :asked { :waiting } else { :given }), news)
}

// The digits, the line breaks and what any address needs, in whichever form they're written.
fn risky_marks(text: Str) -> List<Char> {
  var marks = List<Char>()
  for mark in unicode.nfkc(text).chars {
    if mark is '.' | '。' | '@' | ':' | '/' | '\n' or unicode.is_digit(mark) { marks.push(mark) }
  }

  marks
}

const pieces: List<Text> = [
  "evil",
  "王",
  "e\u{301}",
  " ",
  "-",
  "’",
  ".",
  "@",
  "://",
  "7",
  "٣",
  "²",
  "．",
  "。",
  "\n",
]

test "no name adds an address or a digit to any email" (news: News, picks: List<u8>, ending: Text) {
  text = picks.map(pick => copy pieces[Int(pick) % pieces.size]).join("") + each("", ending)
  name = rows.UserName.of(text) else return
  expect risky_marks(email_with(name, news)) == risky_marks(email_with("Bo", news))
}

test "no character of Unicode does, in a name that's otherwise plain" {
  set_time_limit(2m)
  var db = with_name("Bo", :waiting)
  usual = risky_marks(email(db, :asked))
  for code in 0..0x110000 {
    mark = Char.of(u32(code)) else continue
    db.names.put("bo", "evil{mark}example")
    expect risky_marks(email(db, :asked)) == usual
  }
}

test "every email names a member in the same way, whatever their alphabet" {
  news = each(News.all)
  (name, is_given) = each(
    ("Zoe\u{308} O'Brien", true),
    ("अनीता देवी", true),
    ("Мария Анна\u{2011}Ли", true),
    ("Ka‘iulani", true),
    ("王".repeat(40), true),
    ("王".repeat(41), false),
    ("Ann Jr.", false),
    ("Henry Ⅷ", false),
    ("Ann 🌱", false),
    ("Ann\tLee", false),
    ("Ann\u{202e}", false),
  )

  expected = if is_given { name } else if news is :lapsed { "a member" } else { "A member" }
  expect email_with(name, news) == email_with("Bo", news).replace("Bo", expected)
}

expect email_with("山田\u{3000}太郎 ", :mailed).contains("\n山田 太郎 has mailed it.")
