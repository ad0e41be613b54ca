// The card for the creature that the viewer is following.
import icons { Icon }
import ../life/subjects { Subject }
import ./profiles
import ./session

pub view Inspector(subject: Subject) {
  live profile = profiles.of(subject, session.world)

  <aside class="panel inspector" class.on-left={session.is_subject_on_right} aria-label="Following">
    <header>
      <h2>{@profile.name}</h2>
      <button
        class="ghost icon small"
        aria-label="Stop following"
        on.click={session.stop_following()}
      >
        <Icon name={icons.x}/>
      </button>
    </header>
    <p>{@profile.doing}</p>
    <dl>
      for fact in @profile.facts {
        <div><dt>{fact.label}</dt><dd>{fact.value}</dd></div>
      }
    </dl>
  </aside>
}
