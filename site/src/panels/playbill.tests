import test_tabs { BrowserTab, css, open_blank_tab, open_tab, role, wait }
import ../playing { cross, in_spotlight, lie_for_3, nose, ravine_name, say }
import ../road

with test_tabs

test "any ravine can be picked, and the line waits meanwhile" {
  tab = open_tab("/")
  tab.click("Ravines")
  expect tab.count(css(".ticket")) == 51 and tab.is_visible("0 of the story’s 60 stars")
  wait(4s)
  tab.click("Close")
  expect in_spotlight(tab) == lie_for_3
  tab.click("Ask the cricket")
  tab.click("Ravines")
  tab.click("9. Echo Chasm, 0 of 3 stars")
  expect ravine_name(tab) == "9. Echo Chasm" and tab.count(role(:dialog)) == 0
  expect tab.has_text(css(".cricket"), "Now you may talk about your previous remark")
}

test "picking the ravine that's open keeps an unfinished attempt, and replays a finished one" {
  tab = open_tab("/")
  say(tab, lie_for_3)
  tab.click("Ravines")
  tab.click("1. Fibber’s Ditch, 0 of 3 stars")
  expect nose(tab) == "4 ft"
  wait(1s)
  say(tab, playing.lie_for_2)
  tab.click("Ravines")
  tab.click("1. Fibber’s Ditch, 3 of 3 stars")
  expect nose(tab) == "1 ft"
}

test "tabs that are open together pool their stars, and keep each ravine's best" {
  (one, other, third) = (open_tab("/"), open_tab("/"), open_tab("/?ravine=3"))
  other.click("Ask the cricket")
  third.click("Ask the cricket")
  cross(one, story.levels[0].ravine.puzzle)
  cross(third, story.levels[2].ravine.puzzle)
  cross(other, story.levels[0].ravine.puzzle)
  one.click("Ravines")
  expect one.is_visible("5 of the story’s 60 stars") and one.count(css(".ticket .won")) == 5
  expect one.is_visible("1. Fibber’s Ditch, 3 of 3 stars")
  expect one.is_visible("3. Shepherd’s Leap, 2 of 3 stars")
}

test "each act lists its own four ravines, and each ravine's placard names its act or road" {
  tab = open_tab("/")
  tab.click("Ravines")
  acts = tab.texts(css("dialog h3"))[..5]
  expect acts[0] == "Act I: Tall Tales" and acts[4] == "Act V: The Long Way Home"
  for act in 0..5 {
    tickets = tab.texts(css("dialog section:nth-of-type({act + 1}) .ticket"))
    expect tickets.map(text => "{text.cut('.').0}") == List.filled_by(4, i => "{4 * act + i + 1}")
  }

  headings =
    ["1", "20", "21", "H1"].flat_map(label => open_tab("/?ravine={label}").texts(css("hgroup p")))
  expect headings == [acts[0], acts[4], "Encore: The Open Road", "The High Road"]
}

const encore = "section:last-of-type .ticket"

test "the road's crossed ravines are listed in order, and the total leaves them out" {
  set_time_limit(120s)
  tab = open_blank_tab()
  for number in [1883, 21] {
    tab.visit("/?ravine={number}")
    cross(tab, road.level_of(:numbered(number)).ravine.puzzle)
  }

  tab.click("Ravines")
  expect tab.texts(css(encore)) == ["21. Showman’s Gorge", "22. The Open Road", "1883. Cat’s Gorge"]
  expect [1, 2, 3].map(n => tab.count(css("{encore}:nth-of-type({n}) .won"))) == [3, 0, 3]
  expect tab.is_visible("0 of the story’s 60 stars")
  tab.click("1883. Cat’s Gorge, 3 of 3 stars")
  expect ravine_name(tab) == "1883. Cat’s Gorge"
  wait(1s)
  tab.click("Ravines")
  tab.click("22. The Open Road, 0 of 3 stars")
  expect tab.address() == "/?ravine=22"
}

fn open_playbill(crossed: [Int]) -> BrowserTab {
  tab = open_blank_tab()
  tab.store(:local, "progress", "\{\"best\":[{crossed.map(number => "[{number},2]").join(",")}]}")
  tab.visit("/")
  tab.click("Ravines")
  tab
}

test "a thousand crossed ravines are all listed, and the last can be picked" {
  set_time_limit(120s)
  tab = open_playbill(List.filled_by(1000, i => 1020 - i))
  expect tab.count(css(encore)) == 1001 and tab.count(css("{encore} .won")) == 2000
  tab.click(css("{encore}:nth-of-type(1000)"))
  expect tab.address() == "/?ravine=1020"
}

test "the encores line up with the story's tickets, however long their numbers" {
  tab = open_playbill(List.filled_by(9, i => Int.max_value() - 1 - i))
  for (width, columns) in [(280, 2), (900, 4)] {
    tab.resize(width, 800)
    lefts = tab.bounding_boxes(css(".ticket")).map(box => box.x.to_int())
    expect Set.of(lefts).size == columns and not tab.overflows_horizontally(css(".ticket, dialog"))
  }
}

test "the High Road is listed between the story and the encores, and any of it can be picked" {
  tab = open_tab("/?ravine=H7")
  tab.click("Ravines")
  labels = tab.texts(css(".ticket")).map(text => "{text.cut('.').0}")
  expect labels == List.filled_by(20, i => "{i + 1}") + List.filled_by(30, i => "H{i + 1}") + ["21"]
  expect tab.texts(css(".ticket[aria-current]")) == ["H7. Bleat and Caw"]
  expect tab.texts(css(".total, dialog h3"))[6..]
    == ["0 of the High Road’s 90 stars", "The High Road", "Encore"]
  tab.click("H30. The Tallest Tale, 0 of 3 stars")
  expect tab.address() == "/?ravine=H30" and ravine_name(tab) == "H30. The Tallest Tale"
}

test "the story and the High Road each count their own stars, whichever tab won them" {
  set_time_limit(120s)
  (one, other, third) = (open_tab("/?ravine=H1"), open_tab("/?ravine=H30"), open_tab("/?ravine=2"))
  cross(one, high_road.checked_level(1).ravine.puzzle)
  one.click("Ravines")
  expect one.texts(css(".total")) == ["0 of the story’s 60 stars", "3 of the High Road’s 90 stars"]
  expect one.is_visible("1. Fibber’s Ditch, 0 of 3 stars")
  expect one.is_visible("H1. Ampersand Pass, 3 of 3 stars")

  other.click("Ask the cricket")
  cross(other, high_road.checked_level(30).ravine.puzzle)
  cross(third, story.levels[1].ravine.puzzle)
  expect one.texts(css(".total")) == ["3 of the story’s 60 stars", "5 of the High Road’s 90 stars"]
  expect one.is_visible("H2. Ditherer’s Fork, 0 of 3 stars")
  expect one.texts(css(encore)) == ["21. The Open Road"]
}
