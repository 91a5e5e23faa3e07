// The fields beside the cellar.
import icons { Icon }
import ./art/tints
import ./game
import ./list_panel { ListPanel }
import ./match_controls { MatchButton }
import ./rules/arranging
import ./rules/phrase { first_characters, longest_word, max_characters }
import ./rules/setup { Potato, Seed, fewest_potatoes, max_name_length, max_seed, most_potatoes }
import ./rules/variety { Variety, knack }
import ./scoreboard { Scoreboard }
import ./scores { Census, Score }
import ./playback

pub view Controls() {
  <div class="controls" tabindex="-1">
    if game.is_match { <Scoreboard/> }
    <PhraseField/>
    <ul class="lineup" aria-label="Potatoes" tabindex="-1">
      // Rows go by position, so that a select keeps the focus when its variety is swapped.
      for position, potato in game.setup.potatoes key position {
        <PotatoRow position={position} potato={potato}/>
      }
    </ul>
    <div class="extras">
      <button
        disabled={game.is_match or game.setup.potatoes.size == most_potatoes}
        on.click={game.add_potato(arranging.roomiest_spot(game.setup))}
      >
        <Icon name={icons.plus}/>"Add a potato"
      </button>
      // A seed that was half typed mustn't stay in the field through a match.
      <SeedField key={game.is_match}/>
    </div>
    if not game.is_match { <MatchButton/> }
    <Census/>
    <ListPanel/>
  </div>
}

view PhraseField() {
  // The setup keeps only what fits. The field keeps the rest too, so that it can be cut down.
  var draft = ""
  live is_overfull =
    @draft != game.setup.phrase and first_characters(@draft, max_characters) == game.setup.phrase

  <div>
    <label class="phrase">
      "Your phrase"
      <input
        autocomplete="off"
        aria-describedby="phrase-problem"
        disabled={game.is_match}
        value={if @is_overfull { @draft } else { game.setup.phrase }}
        on.input={
          @draft = value
          game.set_phrase(value)
        }
        on.keydown.enter={if game.can_race and not playback.is_playing { game.play_or_pause() }}
      />
    </label>
    <small id="phrase-problem" class="problem" aria-live="polite">
      {problems_with(game.setup.phrase, @is_overfull).join(" ")}
    </small>
  </div>
}

fn problems_with(kept: Str, is_overfull: Bool) -> List<Text> {
  spelling = phrase.spell(kept)
  var problems = List<Text>()
  if not spelling.unknown.is_empty() {
    characters = spelling.unknown.map(character => "{character}").join(" ")
    problems.push("Potatoes can't write {characters}. They know A to Z, digits and simple marks.")
  } else if spelling.text.is_empty() {
    problems.push("Type something for the potatoes to write.")
  }

  if spelling.has_broken_word() {
    problems.push("A word of over {longest_word} characters is cut in half.")
    problems.push("Add a space where you'd like it to break.")
  }

  if is_overfull or spelling.is_cut_short {
    problems.push("Only the first {max_characters} characters fit.")
  }

  problems
}

view PotatoRow(position: Int, potato: Potato) {
  <li class={potato.variety.name} style.--sprout="{tints.sprout(potato.variety).color()}">
    <input
      aria-label="Name of potato {position + 1}"
      placeholder="Name a friend"
      dir="auto"
      autocomplete="off"
      maxlength={max_name_length}
      disabled={game.is_match}
      value={potato.name}
      on.input={game.rename(position, value)}
    />
    <select
      aria-label="Variety of potato {position + 1}"
      disabled={game.is_match}
      value={potato.variety}
      on.change={game.set_variety(position, value)}
    >
      for choice in Variety.all {
        <option value={choice.name}>{choice.title}</option>
      }
    </select>
    <button
      class="ghost icon"
      aria-label="Remove {potato.label()}"
      data-tip="Remove this potato"
      disabled={game.is_match or game.setup.potatoes.size == fewest_potatoes}
      on.click={game.remove_potato(position)}
    >
      <Icon name={icons.x}/>
    </button>
    if playback.has_begun {
      <Score position={position}/>
    } else {
      <small>{knack(potato.variety)}</small>
    }
  </li>
}

view SeedField() {
  // This is what's in the field while it's being edited, which may not be a seed yet.
  var draft: Text? = none
  live is_wrong = @draft is some(text) and setup.read_seed(text) is none

  <label class="seed">
    "Seed"
    <input
      inputmode="numeric"
      autocomplete="off"
      aria-invalid={@is_wrong}
      disabled={game.is_match}
      value={@draft else "{game.setup.seed}"}
      on.input={@draft = value}
      on.change={if setup.read_seed(value) is some(seed) { game.set_seed(seed) }}
      on.blur={@draft = none}
    />
  </label>
  <button
    class="icon"
    aria-label="Pick a new seed"
    data-tip="Pick a new seed"
    disabled={game.is_match}
    on.click={game.reseed()}
  >
    <Icon name={icons.dices}/>
  </button>
  if @is_wrong {
    <small class="problem" role="alert">"A seed is a number from 1 to {max_seed}."</small>
  }
}
