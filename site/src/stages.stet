// The three stages of consent, drawn as a path from left to right.
import ../../share/ages { Ages, Stage }

pub table stage_name(stage: Stage) -> Str {
  :parent_decides => "Parent decides"
  :both_agree     => "Both agree"
  :decides_alone  => "Decides alone"
}

table explanation(stage: Stage) -> Str {
  :parent_decides => "A parent's yes is enough."
  :both_agree     => "A parent and the child both have to say yes."
  :decides_alone  => "Only the young person's own answer counts."
}

fn age_range(club_ages: Ages, stage: Stage) -> Text {
  match stage {
    :parent_decides => "Under {club_ages.agree}"
    :both_agree if club_ages.alone == club_ages.agree + 1 => "Age {club_ages.agree}"
    :both_agree => "Ages {club_ages.agree} to {club_ages.alone - 1}"
    :decides_alone => "{club_ages.alone} and over"
  }
}

// `note` adds a line to each stage, such as the date on which one child reaches it.
pub view StagePath(club_ages: Ages, current: Stage? = none, note: view(Stage)) {
  <ol class="stage-path" class.has-current={current is not none}>
    for stage in Stage.all if stage is not :both_agree or club_ages.agree < club_ages.alone {
      <li class="stage-{stage.name}" aria-current={if current == stage { "step" }}>
        <small>{age_range(club_ages, stage)}</small>
        <strong>{stage_name(stage)}</strong>
        <p>{explanation(stage)}</p>
        note(stage)
      </li>
    }
  </ol>
}
