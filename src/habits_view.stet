// The page that traces each troublesome habit back to its first meal.
import extra/term_ui as ui
import extra/tui { Run }
import ./app { App }
import ./bears
import ./lore
import ./news
import ./record { Story }
import ./styles
import ./valley { Valley }
import ./words

pub fn show(edit state: App) {
  // There's always one, since a game begins with a raid.
  stories = record.stories(state.game)
  was = stories.find_where(story => story.discovery == state.traced) else 0
  ui.row(height: :fill, () => {
    ui.panel("First meals", width: :fixed(29), () => {
      ui.label("Place  Finder  Year Raids", style: styles.muted)
      now = ui.list("stories", stories.size, was, at => story_line(state.game, stories[at]))
      if now != was { state.traced = stories[now].discovery }
    })

    ui.panel("Where it led", width: :fill, padding: (1, 0), () => {
      ui.component(
        "{stories[was].discovery}",
        () => ui.scroll("story", () => tell(state.game, stories[was])),
      )
    })
  })

  styles.key_line([("↑↓", "pick a habit"), ("Tab", "scroll its story"), ("Esc", "back")])
}

fn story_line(game: Valley, story: Story) {
  first = game.lore.habits[story.discovery]
  who = "{first.place.label.pad_end(7)}{bears.name(first.bear).pad_end(10)}"
  style = if story.carriers > 0 { styles.trouble } else { styles.muted }
  ui.label("{who}{words.number(first.learned.year, 2)}{words.number(story.raids(), 6)}", style)
}

fn tell(game: Valley, story: Story) {
  first = game.lore.habits[story.discovery]
  finder = bears.name(first.bear)
  ui.label("{finder} and {first.place.title}", style: styles.heading)

  crop = if first.learned.year == 0 {
    ""
  } else {
    ", a {game.crops[first.learned.year].name} berry year"
  }

  way_in = news.way_in(first.place, story.protection)
  ui.text("It began {first.learned.text()}{crop}, when {finder} found the place {way_in}.")

  // A cub has a row for each time that it learned the habit.
  cubs = Set.of(story.heirs[1..].map(heir => game.lore.habits[heir.habit].bear)).size
  handed = if cubs == 0 { "" } else { ", and was handed down to {cubs.with_noun("cub", "cubs")}" }
  ui.text("It has led to {story.raids().with_noun("raid", "raids")}{handed}.")
  if story.carriers == 0 {
    ui.label("No living bear has this habit.", style: styles.good)
  } else {
    ui.label("It lives on in {story.carriers.with_noun("bear", "bears")}.", style: styles.trouble)
  }

  ui.label("")
  ui.label("{"Who taught whom".pad_end(22)}Year Raids Now", style: styles.muted)
  for at, heir in story.heirs {
    habit = game.lore.habits[heir.habit]
    name = (branches(story, at) + bears.name(habit.bear)).pad_end(22)
    ui.styled_text(
      [
        Run { text: "{name}{words.number(habit.learned.year, 4)}{words.number(heir.raids, 6)} " },
        status(game, habit),
      ],
      wraps: false,
    )
  }
}

// Returns the lines of the family tree that go before this heir's name.
fn branches(story: Story, at: Size) -> Text {
  var lines = ""
  generation = story.heirs[at].generation
  for level in 1..=generation {
    goes_on =
      story.heirs[at + 1..].first_where(later => later.generation <= level)?.generation == level
    lines.add(branch(level == generation, goes_on))
  }

  lines
}

table branch(is_own: Bool, goes_on: Bool) -> Str {
  true  | true  => "├ "
  true  | false => "└ "
  false | true  => "│ "
  false | false => "  "
}

fn status(game: Valley, habit: lore.Habit) -> Run {
  if not habit.is_remembered() { return Run { text: "gave it up", style: styles.good } }
  if game.bears[habit.bear].fate is some(fate) {
    return Run { text: fate.label, style: styles.muted }
  }

  Run { text: words.reward_bar(habit.reward), style: styles.trouble }
}
