import codec
import sha256
import server/scenarios { TestClient, anonymous, kill, start, wait }
import ./samples { altered, numbered }
import ./scenes {
  Form, fork_form, forks_of, form_for, new_publisher, open_publisher, post_form, sign_up, unsigned,
  with_server,
}

with scenarios

// Makes five uploads, of which the second and the fourth are rewinds and the third is unsigned.
fn post_history(script: TestClient) -> List<Form> {
  forms: List<Form> = [
    form_for(numbered(3), from: 0),
    form_for(altered(5, at: 1), from: 3),
    Form { ..form_for(numbered(5), from: 3), size: "1" },
    form_for(numbered(2), from: 0),
    form_for(numbered(6), from: 3),
  ]

  for form in forms { _ = post_form(script, form) }
  forms
}

test "an auditor pages through one log's uploads, oldest first" {
  with_server(() => {
    ann = sign_up("ann")
    _ = post_history(new_publisher(ann, "audit"))
    _ = post_form(new_publisher(ann, "audit2"), form_for(numbered(1), from: 0, log: "audit2"))
    var cursor = "", seen = List<Text>()
    for _ in 0..5 {
      page = anonymous().get("/logs/audit/uploads?limit=1&from={cursor}")
      seen.push("{page.int_at("uploads.0.number")} {page.json_at("uploads.0.accepted")}")
      cursor = if seen.size < 5 { page.text_at("next") } else { page.json_at("next") }
    }

    expect seen == ["1 true", "2 false", "3 false", "4 false", "5 true"] and cursor == "null"
    expect anonymous().get(each("/logs/missing/uploads", "/logs/audit/uploads/6")).status() == 404
  })
}

test "rewinds are counted and listed, with the signed head that shows each" {
  with_server(() => {
    forms = post_history(new_publisher(sign_up("ann"), "audit"))
    log = anonymous().get("/logs/audit")
    expect log.int_at("uploads") == 5 and log.int_at("rewinds") == 2
    rewinds = anonymous().get("/logs/audit/uploads?only_rewinds=true")
    expect rewinds.int_at("uploads.size") == 2 and rewinds.int_at("uploads.1.number") == 4

    evidence = anonymous().get("/logs/audit/uploads/2")
    expect evidence.body == rewinds.json_at("uploads.0")
    expect evidence.int_at("size") == 5 and evidence.text_at("root") == forms[1].root
    expect evidence.text_at("signature") == forms[1].signature
    expect evidence.text_at("proof.0") == forms[1].proof.cut(',').0
    expect evidence.text_at("pinned_before.root") == forms[0].root
    expect evidence.text_at("segment.sha256") == codec.hex(sha256.sha256(forms[1].segment))
  })
}

test "every segment is kept as it was sent, accepted or refused" {
  with_server(() => {
    ann = sign_up("ann")
    forms = post_history(new_publisher(ann, "audit"))
    kill()
    start([])
    wait(2h)
    for at, form in forms {
      expect ann.get("/logs/audit/uploads/{at + 1}/segment").body == form.segment
    }
  })
}

test "others can read a log's segments only if it made them public" {
  with_server(() => {
    (ann, bo) = (sign_up("ann"), sign_up("bo"))
    _ = post_form(new_publisher(ann, "audit"), form_for(["secret"], from: 0))
    _ = post_form(open_publisher(ann, "open"), form_for(["news"], from: 0, log: "open"))
    for client in [bo, anonymous()] {
      expect client.get("/logs/audit/uploads/1/segment").status() == 403
      expect not client.get("/logs/audit/uploads").contains("secret")
      expect client.get("/logs/open/uploads/1/segment").body == "news\n"
    }
  })
}

test "an API key can't be used to download a segment, even of its own log" {
  with_server(() => {
    ann = sign_up("ann")
    scripts = [open_publisher(ann, "open"), new_publisher(ann, "audit")]
    _ = post_form(scripts[0], form_for(["news"], from: 0, log: "open"))
    _ = post_form(scripts[1], form_for(["secret"], from: 0))
    for script in scripts {
      expect script.get("/logs/open/uploads/1/segment").status() == 401
      expect script.get("/logs/audit/uploads/1/segment").status() == 401
    }
  })
}

// Makes seven uploads, of which the third, the fourth and the fifth are refused old news.
fn post_old_news(script: TestClient) -> List<Form> {
  (three, five) = (form_for(numbered(3), from: 0), form_for(numbered(5), from: 0))
  forms: List<Form> = [
    three,
    form_for(numbered(5), from: 3),
    Form { ..unsigned(five), segment: "any text" },
    Form { ..five, segment: "any text" },
    Form { ..three, segment: "any text" },
    fork_form("x"),
    five,
  ]

  expect forms.map(form => post_form(script, form).status()) == [201, 201, 422, 422, 409, 409, 201]
  forms
}

test "only its owner can read the segment of a public log's refused old news" {
  with_server(() => {
    (ann, bo) = (sign_up("ann"), sign_up("bo"))
    forms = post_old_news(open_publisher(ann, "audit"))
    for _ in 0..2 {
      for at, form in forms {
        path = "/logs/audit/uploads/{at + 1}"
        expect ann.get("{path}/segment").body == form.segment
        for client in [anonymous(), bo] {
          expect client.get(path).int_at("segment.bytes") == form.segment.size
          reply = client.get("{path}/segment")
          if at + 1 is 3..=5 {
            expect reply.status() == 403 and reply.text_at("error") == "forbidden"
          } else {
            expect reply.body == form.segment
          }
        }
      }

      expect anonymous().get("/logs/audit/uploads/8/segment").status() == 404
      kill()
      start([])
    }
  })
}

test "others can read the segment of a late head's first record, but not of its second" {
  with_server(() => {
    script = open_publisher(sign_up("ann"), "audit")
    expect post_form(script, form_for(numbered(5), from: 0)).status() == 201
    late = Form { ..form_for(numbered(3), from: 0), segment: "any text" }
    for number in [2, 3] {
      reply = post_form(script, late)
      expect reply.int_at("upload.number") == number and reply.text_at("upload.reason") == "shrunk"
      expect reply.text_at("upload.standing") == "consistent"
    }

    expect forks_of("audit") == []
    expect anonymous().get("/logs/audit/uploads/2/segment").body == "any text"
    repeated = anonymous().get("/logs/audit/uploads/3/segment")
    expect repeated.status() == 403 and repeated.text_at("error") == "forbidden"
  })
}
