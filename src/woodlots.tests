import server/scenarios { kill, start }
import ./scenes { new_officer, new_woodlot, sign_up, with_limit, with_server, woodlot_form }

test "an owner changes the reserve, and deletes the woodlot" with scenarios {
  with_server(() => {
    ann = sign_up("ann")
    lot = new_woodlot(ann)
    expect ann.put(lot, woodlot_form("Ridge", [1, 2, 3, 4, 5])).status() == 200
    expect ann.get(lot).int_at("reserve.trees.small_sawlog") == 4
    expect ann.delete(lot).status() == 204
    expect ann.get(lot).status() == 404
  })
}

test "a woodlot needs a name, and a reserve for every class" with scenarios {
  with_server(() => {
    ann = sign_up("ann")
    expect ann.post("/woodlots", woodlot_form(" ", [0; 5])).status() == 400
    expect ann.post("/woodlots", `{"name":"Hill","reserve":{"trees":{"sapling":1}}}`).status()
      == 400
    expect ann.post("/woodlots", woodlot_form("Hill", [7; 5]).replace("7", "-7")).status() == 400
  })
}

test "a new woodlot plans for 10 years, and a change with no years keeps the plan" with scenarios {
  with_server(() => {
    ann = sign_up("ann")
    no_years = woodlot_form("Ridge", [0; 5])
    expect ann.post("/woodlots", no_years).int_at("reserve.years") == 10

    lot = new_woodlot(ann, years: 30)
    expect ann.put(lot, no_years).int_at("reserve.years") == 30
    expect ann.get(lot).text_at("name") == "Ridge" and ann.get(lot).int_at("reserve.years") == 30
    expect ann.put(lot, woodlot_form("Ridge", [0; 5], years: 3)).int_at("reserve.years") == 3
    expect ann.put(lot, no_years.replace("}}}", `},"years":null}}`)).status() == 400
  })
}

test "only the owner changes the limit on a survey's age, and leaving it out keeps it"
    with scenarios {
  with_server(() => {
    (ann, juma, form) =
      (sign_up("ann"), new_officer("juma"), woodlot_form("Hill", [0; 5], years: 5))
    registered = ann.post("/woodlots", with_limit(form, "3"))
    lot = "/woodlots/{registered.text_at("id")}"
    expect registered.int_at("max_survey_years") == 3
    expect ann.put(lot, form).int_at("max_survey_years") == 3

    kill()
    start([])
    expect ann.get(lot).int_at("max_survey_years") == 3
    expect ann.get("/woodlots").int_at("items.0.max_survey_years") == 3
    expect juma.get("/owners/ann/woodlots").int_at("items.0.max_survey_years") == 3

    for bad in ["0", "51", "2.5", `"3"`, "-1", "true", `""`, "[3]"] {
      expect ann.put(lot, with_limit(form, bad)).status() == 400
      expect ann.post("/woodlots", with_limit(form, bad)).status() == 400
    }

    expect juma.put(lot, with_limit(form, "4")).status() == 403
    expect ann.get(lot).int_at("max_survey_years") == 3

    for limit in ["1", "50", "null"] {
      expect ann.put(lot, with_limit(form, limit)).json_at("max_survey_years") == limit
      expect ann.get(lot).json_at("max_survey_years") == limit
    }
  })
}

test "a new woodlot has no limit unless it's given one" with scenarios {
  with_server(() => {
    (ann, form) = (sign_up("ann"), woodlot_form("Hill", [0; 5]))
    expect ann.post("/woodlots", form).json_at("max_survey_years") == "null"
    expect ann.post("/woodlots", with_limit(form, "null")).json_at("max_survey_years") == "null"
  })
}

fn names_in(page: scenarios.Reply) -> List<Text> {
  List.filled_by(Size(page.int_at("items.size")), i => page.text_at("items.{i}.name"))
}

test "an owner's 100 woodlots are listed 50 at a time, or up to 200 if she asks" with scenarios {
  with_server(() => {
    (ann, names) = (sign_up("ann"), List.filled_by(100, i => "{i + 1}"))
    for name in names {
      expect ann.post("/woodlots", woodlot_form(name, [0; 5])).status() == 201
    }

    expect ann.post("/woodlots", woodlot_form("101", [0; 5])).status() == 409

    first = ann.get("/woodlots")
    second = ann.get("/woodlots?from={first.text_at("next")}")
    expect names_in(first) == names[..50] and names_in(second) == names[50..]
    expect second.json_at("next") == "null"
    expect names_in(ann.get("/woodlots?limit=200")) == names
    for limit in [0, 201] { expect ann.get("/woodlots?limit={limit}").status() == 400 }
  })
}
