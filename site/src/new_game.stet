// The form that sets up a game.
import widgets/dialog
import ./deal { MeadowNumber, meadow_count }
import ./herd { Side }
import ./planner { Skill }
import ./record { Setup }

pub fn random_meadow() -> MeadowNumber { Random.below(meadow_count) + 1 }

pub view NewGame(current: Setup, on.start: Setup, on.close) {
  var page_side = current.page_side
  var skill = current.skill
  var head_start = current.head_start
  var meadow: MeadowNumber? = random_meadow()

  fn start() {
    number = @meadow else return
    on.start(Setup {
      meadow: number,
      page_side: @page_side,
      skill: @skill,
      head_start: @head_start,
    })
  }

  <dialog.Dialog aria-label="Set up a game" on.close={on.close()}>
    <form on.submit={start()}>
      <h2>"A new game"</h2>
      <fieldset>
        <legend>"Who are you?"</legend>
        <Choice
          name="side"
          label="Children"
          note="You move first"
          is_chosen={@page_side == :parents}
          on.choose={@page_side = :parents}
        />
        <Choice
          name="side"
          label="Parents"
          note="You move second"
          is_chosen={@page_side == :children}
          on.choose={@page_side = :children}
        />
        <Choice
          name="side"
          label="Two players"
          note="Share this screen"
          is_chosen={@page_side is none}
          on.choose={@page_side = none}
        />
      </fieldset>
      <fieldset disabled={@page_side is none}>
        <legend>"How well does the page play?"</legend>
        for level in Skill.all {
          <Choice
            name="skill"
            label={level.title}
            note="Plans {level.rounds.with_noun("round", "rounds")}"
            is_chosen={@skill == level}
            on.choose={@skill = level}
          />
        }
      </fieldset>
      <fieldset>
        <legend>"Who gets a head start?"</legend>
        <Choice
          name="head-start"
          label="Nobody"
          note="An even start"
          is_chosen={@head_start is none}
          on.choose={@head_start = none}
        />
        for side in Side.all {
          <Choice
            name="head-start"
            label="The {side.name}"
            note="Start further out"
            is_chosen={@head_start == side}
            on.choose={@head_start = side}
          />
        }
      </fieldset>
      <label>
        "Meadow"
        <input aria-label="Meadow" inputmode="numeric" value={edit @meadow}/>
        <small>
          "Each number from 1 to {meadow_count} has its own layout, so a friend can try yours."
        </small>
      </label>
      <footer>
        <button type="button" on.click={on.close()}>"Cancel"</button>
        <button class="primary" disabled={@meadow is none}>"Start"</button>
      </footer>
    </form>
  </dialog.Dialog>
}

view Choice(name: Literal, label: Str, note: Str, is_chosen: Bool, on.choose) {
  <label class="choice">
    <input
      type="radio"
      name={name}
      aria-label={label}
      aria-description={note}
      checked={is_chosen}
      on.change={on.choose()}
    />
    <b>{label}</b>
    <small>{note}</small>
  </label>
}
