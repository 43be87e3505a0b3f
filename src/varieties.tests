import test_tabs { css }
import server/scenarios { anonymous }
import ./account { joined, signed_in }
import ./main { play }

// Has the admin add a variety, and returns its id.
pub fn add_variety(name: Str, scarce_level: Int, crop: Crop = :bean) -> Text {
  details = Details { name, crop, last_sold: 2011, scarce_level }
  signed_in("admin").send(Server.varieties.add(details))
}

test "a curator adds varieties, and members see them in order" with scenarios, test_tabs {
  play(() => {
    curator = signed_in("admin").open_tab("/")
    expect curator.is_visible("The catalog is empty")
    _ = add_variety("Lazy Wife", 3)
    curator.click("Add a variety")
    curator.type("Name", "amish Paste")
    curator.type("Last sold in", "2030")
    curator.click("Add to the catalog")
    expect curator.is_visible("That year hasn't come yet.")
    curator.type("Last sold in", "2019")
    curator.click("Add to the catalog")

    ann = joined("ann").open_tab("/")
    expect ann.texts(css(".packet h2")) == ["amish Paste", "Lazy Wife"]
    expect ann.texts(css(".packet .origin")) == ["Tomato · last sold 2019", "Bean · last sold 2011"]
    expect not ann.is_visible("Add a variety")
  })
}

test "a variety is in the catalog once, however it's spelled" with scenarios {
  play(() => {
    _ = add_variety("Lazy Wife", 3)
    expect add_variety(" lazy WIFE ", 3) fails e and e.message.contains("already in the catalog")
    _ = add_variety("Lazy Wife", 3, crop: :tomato)
  })
}

test "a member can't add a variety, and a visitor can't see any" with scenarios {
  play(() => {
    adding = Server.varieties.add(Details { name: "Lazy Wife", last_sold: 2011 })
    expect joined("ann").send(adding) fails e and e.kind is :forbidden
    expect anonymous().send(Server.varieties.catalog()) fails e and e.kind is :signed_out
  })
}
