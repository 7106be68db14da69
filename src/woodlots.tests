import server/scenarios
import ./scenes { new_woodlot, sign_up, with_server, woodlot_form }

test "an owner changes the reserve, and deletes the woodlot" with scenarios {
  with_server(() => {
    ann = sign_up("ann")
    lot = new_woodlot(ann)
    expect ann.put(lot, woodlot_form("Ridge", [1, 2, 3, 4, 5])).status() == 200
    expect ann.get(lot).int_at("reserve.trees.small_sawlog") == 4
    expect ann.delete(lot).status() == 204
    expect ann.get(lot).status() == 404
  })
}

test "a woodlot needs a name, and a reserve for every class" with scenarios {
  with_server(() => {
    ann = sign_up("ann")
    expect ann.post("/woodlots", woodlot_form(" ", [0; 5])).status() == 400
    expect ann.post("/woodlots", `{"name":"Hill","reserve":{"trees":{"sapling":1}}}`).status()
      == 400
    expect ann.post("/woodlots", woodlot_form("Hill", [7; 5]).replace("7", "-7")).status() == 400
  })
}

test "a new woodlot plans for 10 years, and a change with no years keeps the plan" with scenarios {
  with_server(() => {
    ann = sign_up("ann")
    no_years = woodlot_form("Ridge", [0; 5])
    expect ann.post("/woodlots", no_years).int_at("reserve.years") == 10

    lot = "/woodlots/{ann.post("/woodlots", woodlot_form("Hill", [0; 5], years: 30)).text_at("id")}"
    expect ann.put(lot, no_years).int_at("reserve.years") == 30
    expect ann.get(lot).text_at("name") == "Ridge" and ann.get(lot).int_at("reserve.years") == 30
    expect ann.put(lot, woodlot_form("Ridge", [0; 5], years: 3)).int_at("reserve.years") == 3
    expect ann.put(lot, no_years.replace("}}}", `},"years":null}}`)).status() == 400
  })
}
