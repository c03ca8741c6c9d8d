// The people in the scenes, and the orders that several scenes start from.
//
// A name has one role in every scene. `ada` is the first admin, `signed_in("admin")`, and Lee and
// Max are other admins. Kim and Pat are purchasers, and Mal is a newcomer. Sam, Tess, Uma and Vic
// are invited as whatever a scene needs, and the rest are suppliers.
import server/scenarios { TestClient, wait }
import ./audience { Audience }
import ./helpers { bid, give_trade, ids_of, invite, invited, joined, post_for, post_order }

pub data Cast {
  kim: TestClient,
  pat: TestClient,
  harlow: TestClient,
  birch: TestClient,
  coastal: TestClient,
  dale: TestClient,
}

pub const four_suppliers: List<Text> = ["Birch", "Coastal", "Dale", "Harlow"]

// Kim and Pat are purchasers. Harlow, Birch and Coastal sell lumber, and Dale doesn't.
pub fn cast() -> Cast {
  (kim, pat) = (invited("Kim", :purchaser).0, invited("Pat", :purchaser).0)
  (harlow, birch) = (invited("Harlow").0, invited("Birch").0)
  (coastal, dale) = (invited("Coastal").0, invited("Dale").0)
  for name in ["Harlow", "Birch", "Coastal"] { give_trade(kim, name, "Lumber") }
  give_trade(kim, "Coastal", "Roofing")
  give_trade(kim, "Dale", "Concrete")
  Cast { kim, pat, harlow, birch, coastal, dale }
}

// Kim's order 101 asks those suppliers, and all the mail so far has been sent.
pub fn cast_asking(names: List<Text>, open_for: Duration = 2h) -> Cast {
  all = cast()
  _ = post_for(all.kim, names, open_for)
  wait(5s)
  all
}

// Kim's order 101 is for everyone, and closes in under a minute. Harlow is first at $18,930, Birch
// second at $19,430 and Coastal third at $19,930. All the mail so far has been sent.
pub fn cast_with_bids() -> Cast {
  all = cast()
  number = post_order(all.kim, open_for: 1m)
  bid(all.harlow, number, 18_000)
  bid(all.birch, number, 18_500)
  bid(all.coastal, number, 19_000)
  wait(5s)
  all
}

// Kim's order 101 closes in 20 minutes, and Harlow has bid. Eve is only asked if everyone is, Mal
// is waiting for approval, and Cy is asked but hasn't accepted the invitation.
pub fn cast_with_outsiders(is_for_everyone: Bool = false) -> Cast {
  (all, _, _) = (cast(), invited("Eve"), joined("Mal"))
  _ = invite(all.kim, "Cy")
  chosen = ids_of(all.kim, four_suppliers + ["Cy"])
  audience: Audience = if is_for_everyone { :everyone } else { :chosen(chosen) }
  bid(all.harlow, post_order(all.kim, 20m, audience), 18_000)
  wait(5s)
  all
}

// ## For a scene that needs only the admin and a few bidders

pub fn three_suppliers() -> List<TestClient> { ["Ann", "Bo", "Cy"].map(name => invited(name).0) }

// Cy is first at $10,910, Bo second at $10,930, and Ann, whose price is lowest, third at $11,100.
pub fn contest(purchaser: TestClient, open_for: Duration = 2h) -> (Int, List<TestClient>) {
  all = three_suppliers()
  number = post_order(purchaser, open_for)
  bid(all[0], number, 9_000, days: 14, credit: 0)
  bid(all[1], number, 10_400)
  bid(all[2], number, 10_100, credit: 60)
  bid(all[1], number, 10_000)
  (number, all)
}
