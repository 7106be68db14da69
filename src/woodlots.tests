import server/scenarios
import ./scenes { new_woodlot, sign_up, with_server, woodlot_form }

test "an owner changes the reserve, and deletes the woodlot" with scenarios {
  with_server(() => {
    ann = sign_up("ann")
    lot = new_woodlot(ann)
    expect ann.put(lot, woodlot_form("Ridge", [1, 2, 3, 4, 5])).status() == 200
    expect ann.get(lot).int_at("reserve.trees.small_sawlog") == 4
    expect ann.delete(lot).status() == 204
    expect ann.get(lot).status() == 404
  })
}

test "a woodlot needs a name, and a reserve for every class" with scenarios {
  with_server(() => {
    ann = sign_up("ann")
    expect ann.post("/woodlots", woodlot_form(" ", [0; 5])).status() == 400
    expect ann.post("/woodlots", `{"name":"Hill","reserve":{"trees":{"sapling":1}}}`).status()
      == 400
    expect ann.post("/woodlots", woodlot_form("Hill", [7; 5]).replace("7", "-7")).status() == 400
  })
}
