// Which weighing the printed advice begins with.
import server/scenarios
import ../main { with_tool }
import ./output { checked_page }

// Returns the lines of the first item under "Measure next".
fn first_advice(page: Str) -> List<Text> {
  (_, some(list)) = page.cut_text("\n  1. ") else panic("there's advice")
  list.cut_text("\n  2. ").0.cut_text("\n\n").0.lines().map(line => copy line.trim())
}

test "on a five-step line, the first weighing is the flour, which settles the yield"
    with scenarios {
  drawing = """
    roots
    1200 kg         peeled           mash            cake          grits
    64% ---> [Peel] -------> [Grate] ------> [Press] ------> [Dry] -------> [Sift] -----> flour (product)
               |                                |              |              |
               |                                |              |              |
               v                                v              v              v
             peels                            juice          steam 100%     fibre
    """
  with_tool(() => {
    page = checked_page(drawing, "five_steps.txt")
    expect first_advice(page) == ["Weigh flour.", "That settles the yield by weight."]
  })
}

test "with margins, the product comes first, and the yield leads what it settles" with scenarios {
  drawing = """
    margins: 0.5 kg, 0.5%

    roots                          peeled
    1000 kg 65% -------> [Peel] -------------> [Dry] -------------> chips
                           |                     |
                           |                     |
                           v                     v
                         peels                 steam 100%
                         200 kg 70%
    """
  with_tool(() => {
    page = checked_page(drawing, "product_first_with_margins.txt")
    expect first_advice(page) == [
      "Weigh chips.",
      "That settles the yield by weight.",
      "That settles the weight of steam.",
      "That settles the water in chips.",
    ]
  })
}

test "wash water needn't be weighed for the yield" with scenarios {
  drawing = """
                       rinse 100%
                           |
                           |
    roots                  v        washed
    500 kg 62% -------> [Wash] -------------> [Press] -------------> cake (product)
                           |                     |
                           |                     |
                           v                     v
                          mud                  juice
    """
  with_tool(() => {
    page = checked_page(drawing, "wash_water.txt", args: "--exact")
    expect first_advice(page) == ["Weigh cake.", "That settles the yield by weight."]
  })
}

test "the product comes first even if a feed has still to be weighed for the yield" with scenarios {
  drawing = """
    salt 0% -----------> [Mix] ---> [Bag] ---> bags (product)
                          ^ |
    meal 80 kg 10% -------+ |
                            v
                          dust
    """
  with_tool(() => {
    page = checked_page(drawing, "unweighed_feed.txt")
    expect first_advice(page) == ["Weigh bags.", "That settles the weight of Mix to Bag."]
  })
}

test "products that are added up get the usual advice" with scenarios {
  drawing = """
                                   cake
    mash 800 kg -------> [Press] -------------> [Sift] -------------> grits (product)
                            |                     |
                            |                     |
                            v                     v
                          juice                 fibre (product)
    """
  with_tool(() => {
    page = checked_page(drawing, "two_products.txt")
    expect first_advice(page) == ["Weigh cake.", "That settles the weight of juice."]
  })
}

test "several yield lines get the usual advice" with scenarios {
  drawing = """
                                   cake
    mash 800 kg -------> [Press] -------------> [Sift] -------------> grits
                            |                     |
                            |                     |
                            v                     v
                          juice                 fibre
    """
  with_tool(() => {
    page = checked_page(drawing, "two_yields.txt")
    expect first_advice(page) == ["Weigh cake.", "That settles the weight of juice."]
  })
}

test "a yield that's known with nothing weighed gets the usual advice" with scenarios {
  drawing = """
                                   mash
    roots 65% -------> [Grate] -------------> [Dry] -------------> flour 12%
                                                |
                                                |
                                                v
                                              steam 100%
    """
  with_tool(() => {
    page = checked_page(drawing, "yield_known.txt")
    expect first_advice(page)
      == ["Weigh roots.", "That settles the weight of mash, flour and steam."]
  })
}

test "a product that's been weighed gets the usual advice" with scenarios {
  drawing = """
                                   cake
    mash 800 kg -------> [Press] -------------> [Dry] -------------> flour 300 kg
                            |                     |
                            |                     |
                            v                     v
                          juice                 steam 100%
    """
  with_tool(() => {
    page = checked_page(drawing, "product_weighed.txt")
    expect first_advice(page) == ["Weigh cake.", "That settles the weight of juice and steam."]
  })
}
