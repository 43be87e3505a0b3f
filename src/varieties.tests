import test_tabs { css }
import server/scenarios { TestClient, anonymous }
import ./account { joined, signed_in }
import ./main { play }

// Has the admin add a variety, and returns its id.
pub fn add_variety(name: Str, scarce_level: Int, crop: Crop = :bean) -> Text {
  details = Details { name, crop, last_sold: 2011, scarce_level }
  signed_in("admin").send(Server.varieties.add(details))
}

pub fn summary_of(member: TestClient, id: Str) -> Summary {
  copy member.send(Server.varieties.profile(id)).summary
}

test "a curator adds varieties, and members see them in order" with scenarios, test_tabs {
  play(() => {
    curator = signed_in("admin").open_tab("/")
    expect curator.is_visible("The catalog is empty")
    _ = add_variety("Lazy Wife", 3)
    curator.click("Add a variety")
    curator.type("Name", "amish Paste")
    curator.type("Last sold in", "2030")
    curator.click("Add to the catalog")
    expect curator.is_visible("That year hasn't come yet.")
    curator.type("Last sold in", "2019")
    curator.click("Add to the catalog")

    ann = joined("ann").open_tab("/")
    expect ann.texts(css(".packet h2")) == ["amish Paste", "Lazy Wife"]
    expect ann.texts(css(".packet .origin")) == ["Tomato · last sold 2019", "Bean · last sold 2011"]
    expect not ann.is_visible("Add a variety")
  })
}

test "a variety is in the catalog once, however it's spelled" with scenarios {
  play(() => {
    _ = add_variety("Lazy Wife", 3)
    expect add_variety(" lazy WIFE ", 3) fails e and e.message.contains("already in the catalog")
    _ = add_variety("Lazy Wife", 3, crop: :tomato)
  })
}

test "a member can't add a variety, and a visitor can't see any" with scenarios {
  play(() => {
    adding = Server.varieties.add(Details { name: "Lazy Wife", last_sold: 2011 })
    expect joined("ann").send(adding) fails e and e.kind is :forbidden
    expect anonymous().send(Server.varieties.catalog()) fails e and e.kind is :signed_out
  })
}

// Has the admin change a variety's scarce level.
pub fn set_level(id: Str, scarce_level: Int) {
  curator = signed_in("admin")
  was = copy curator.send(Server.varieties.profile(id)).details
  _ = curator.send(Server.varieties.update(id, Edit.of(was, Details { ..was, scarce_level })))
}

test "a curator edits a variety and removes it" with scenarios, test_tabs {
  play(() => {
    id = add_variety("Lazy Wife", 3)
    tab = signed_in("admin").open_tab("/")
    tab.click("Lazy Wife")
    tab.click("Edit variety")
    tab.type("How to save its seed", "Let the pods rattle.")
    tab.type("Scarce level", "0")
    tab.click("Save")
    expect tab.is_visible("Choose a level from 1 to 999 packets.")
    tab.type("Scarce level", "4")
    tab.click("Save")
    expect tab.is_visible("Let the pods rattle.")

    tab.click("Remove variety")
    tab.click("Remove it")
    expect tab.is_visible("The catalog is empty")
    tab.visit("/varieties/{id}")
    expect tab.is_visible("That variety isn't in the catalog.")
  })
}

test "only a curator can edit or remove a variety, and not from an old screen"
    with scenarios, test_tabs {
  play(() => {
    (id, ann) = (add_variety("Lazy Wife", 3), joined("ann"))
    expect not ann.open_tab("/varieties/{id}").is_visible("Edit variety")
    was = copy ann.send(Server.varieties.profile(id)).details
    lowering = Server.varieties.update(id, Edit.of(was, Details { ..was, scarce_level: 1 }))
    removing = Server.varieties.remove(id, Seen.of(was))
    expect ann.send(lowering) fails e and e.kind is :forbidden
    expect ann.send(removing) fails e and e.kind is :forbidden

    set_level(id, 8)
    expect signed_in("admin").send(lowering) fails e and e.code == "changed_elsewhere"
    expect signed_in("admin").send(removing) fails e and e.code == "changed_elsewhere"
  })
}
