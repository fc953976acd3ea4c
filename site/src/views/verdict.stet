import icons { Icon }

import ../advice
import ../rules/analysis { Analysis }
import ../session
import ../words
import ./evidence { Evidence }
import ./export_buttons { ExportButtons }

pub view Verdict(found: Analysis) {
  live is_solvable = found.is_solvable()

  <section class="panel verdict" class.solvable={@is_solvable}>
    <div role="status">
      <h2>
        <Icon name={if @is_solvable { icons.circle_check } else { icons.octagon_alert }}/>
        {words.headline(found)}
      </h2>
      <p>{words.explanation(found)}</p>
    </div>
    if found.verdict is :singular(witness) { <Evidence found={found} witness={witness}/> }
    if words.causes(found) is some(causes) { <p class="causes">{causes}</p> }
    if words.blame(found) is some(blame) { <p class="blame">{blame}</p> }
    for notice in advice.notices(found) {
      <p class="notice" class.warning={notice.is_warning}>
        <Icon name={if notice.is_warning { icons.triangle_alert } else { icons.info }}/>
        {notice.text}
      </p>
    }
    <ExportButtons found={found} file_name={session.source.name}/>
  </section>
}
