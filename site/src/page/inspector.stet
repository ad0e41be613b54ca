// The card for the creature that the viewer is following.
import icons { Icon }
import ../life/caterpillars { Account }
import ../life/subjects { Subject }
import ./profiles
import ./session

pub view Inspector(subject: Subject) {
  live profile = profiles.of(subject, session.world)

  <aside class="panel inspector" class.on-left={session.is_subject_on_right} aria-label="Following">
    <header>
      <h2>{@profile.name}</h2>
      <button
        class="ghost icon small"
        aria-label="Stop following"
        on.click={session.stop_following()}
      >
        <Icon name={icons.x}/>
      </button>
    </header>
    <p>{@profile.doing}</p>
    <dl>
      for fact in @profile.facts {
        <div><dt>{fact.label}</dt><dd>{fact.value}</dd></div>
      }
    </dl>
    if @profile.account is some(account) { <AccountLine account={account}/> }
  </aside>
}

pub view AccountLine(account: Account) {
  <ul class="account" aria-label="Its account">
    <li>"Grazed " <b>{account.grazed}</b></li>
    <li>"Paid " <b>{account.paid}</b></li>
    <li>"Strikes survived " <b>{account.strikes_survived}</b></li>
  </ul>
}
