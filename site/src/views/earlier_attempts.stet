// The part of the report that has every closed attempt.
import ../rules/report { History }
import ../rules/wording
import ./closed_attempt { ClosedAttempt }
import ./feature_section { go_to_place }

pub view EarlierAttempts(history: History) {
  History { place, is_hole, attempts } = history

  <section class="history">
    <header>
      <h4>{wording.place_name(place, is_hole)}</h4>
      <button class="link" on.click={go_to_place(place.number, place.index)}>
        "No. {wording.reference(place)}"
      </button>
    </header>
    for at, attempt in attempts key at {
      <ClosedAttempt ordinal={at + 1} attempt={attempt} has_reasons={true}/>
    }
  </section>
}
