// History entries, as every screen shows them.
import icons { Icon }
import locale
import widgets/relative_time { RelativeTime }
import ../../src/history { ShownEntry, Signer }

pub view EntryList(entries: List<ShownEntry>) {
  if entries.is_empty() { <p class="empty">"Nothing has been recorded yet."</p> }
  <ol class="timeline">
    for entry in entries { <EntryCard entry={entry}/> }
  </ol>
}

view EntryCard(entry: ShownEntry) {
  <li class="entry entry-{entry.kind.name}">
    <span class="entry-mark"><Icon name={icons.timer}/></span>
    <div class="entry-body">
      <h3>{entry.headline} <span class="entry-number">" #{entry.number}"</span></h3>
      if not entry.detail.is_empty() { <p class="entry-detail">{entry.detail}</p> }
      <Signed signer={entry.signer}/>
    </div>
  </li>
}

pub view Signed(signer: Signer) {
  <p class="signed">
    <span class="signer">"{signer.name}, {signer.role.title.lower_ascii()}"</span>
    " · {locale.moment_time(signer.at)} · "
    <RelativeTime at={signer.at} is_past={true}/>
  </p>
}
