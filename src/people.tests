import test_tabs { open_tab }
import server/scenarios { TestClient, anonymous, checkpoint }
import ./account { joined, mailed_code, signed_in }
import ./asking { ask_for, request_of }
import ./listings { list_packets }
import ./main { play }
import ./people
import ./reset
import ./roles { Role }
import ./varieties { add_variety, summary_of }
import ./inbox
import ./history

// Returns someone whom the admin has invited, and their account's id.
pub fn invited(name: Str, role: Role = :member) -> (TestClient, Text) {
  (admin, since) = (signed_in("admin"), checkpoint())
  admin.send(Server.people.invite(name, "{name}@example.com", role))
  anonymous().send(Server.reset.set_password(mailed_code(name, since), "a-password"))
  (signed_in(name), id_of(admin, name))
}

pub fn id_of(staff: TestClient, name: Str) -> Text {
  everyone = staff.send(Server.people.list())
  copy (everyone.first_where(it => it.email == "{name}@example.com") else panic("not listed")).id
}

test "an admin invites someone as a curator, demotes them, and disables them"
    with scenarios, test_tabs {
  play(() => {
    (office, since) = (signed_in("admin").open_tab("/account"), checkpoint())
    office.click("People")
    office.type("Their name", "ann")
    office.type("Their email", "ann@example.com")
    office.type("Their role", "curator")
    office.click("Invite")
    anonymous().send(Server.reset.set_password(mailed_code("ann", since), "a-password"))

    ann = signed_in("ann")
    expect ann.send(Server.people.list()).size == 2
    office.click("Make ann@example.com member")
    expect ann.send(Server.people.list()) fails e and e.kind is :forbidden
    office.click("Disable ann@example.com")
    office.click("Disable them")
    expect ann.send(Server.people.list()) fails e and e.kind is :signed_out
  })
}

// The search in access.tests can't follow an invitation's id, so it never gets this route to save.
test "a curator can withdraw an invitation, but only until it's accepted" with scenarios {
  play(() => {
    ((cora, _), (bo, bo_id), since) = (invited("cora", :curator), invited("bo"), checkpoint())
    cora.send(Server.people.invite("ann", "ann@example.com", :member))
    (code, withdrawal) = (mailed_code("ann", since), Server.people.withdraw(id_of(cora, "ann")))
    expect bo.send(withdrawal) fails e and e.kind is :forbidden
    cora.send(withdrawal)
    expect not cora.send(Server.people.list()).any(it => it.email == "ann@example.com")
    expect anonymous().post_call(Server.reset.set_password(code, "a-password")).status() == 400
    expect joined("ann").send(Server.account.my_name()).lower_ascii() == "ann"

    expect cora.post_call(Server.people.withdraw(bo_id)).status() == 409
    expect bo.send(Server.account.my_name()) == "bo"
  })
}

test "staff can't give a role, or change their equals or an admin" with scenarios {
  play(() => {
    ((ann, _), _) = (invited("ann", :curator), invited("bo", :curator))
    inviting = Server.people.invite("cy", "cy@example.com", :curator)
    expect ann.send(inviting) fails e and e.kind is :forbidden
    for person in ann.send(Server.people.list()) {
      expect ann.send(Server.people.set_disabled(person.id, true)) fails e and e.kind is :forbidden
    }
  })
}

test "an admin can disable another, even the first, but not themselves" with scenarios {
  play(() => {
    ((ann, ann_id), first) = (invited("ann", :admin), signed_in("admin"))
    ann.send(Server.people.set_disabled(id_of(ann, "admin"), true))
    expect first.send(Server.people.list()) fails e and e.kind is :signed_out
    expect ann.send(Server.people.set_disabled(ann_id, true)) fails e and e.kind is :forbidden
  })
}

test "a disabled member's packets stop counting, and their requests are withdrawn" with scenarios {
  play(() => {
    (bean, (ann, ann_id), bo) = (add_variety("Bean", 3), invited("ann"), joined("bo"))
    (anns, bos) = (list_packets(ann, bean, 5), list_packets(bo, bean, 2))
    _ = (list_packets(ann, bean, 4), ask_for(ann, bos, :grow))
    bos_request = ask_for(bo, anns, :grow)
    signed_in("admin").send(Server.people.set_disabled(ann_id, true))
    expect summary_of(bo, bean).packets_left == 2 and summary_of(bo, bean).supply is :scarce
    expect request_of(bo, bos_request).status is :lapsed
      and bo.send(Server.inbox.waiting()).is_empty()
    movements = bo.send(Server.history.of_variety(bean)).movements
    expect movements.map(it => it.total) == [5, 7, 11, 6, 2]
  })
}
