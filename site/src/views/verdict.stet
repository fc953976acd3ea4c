import icons { Icon }

import ../rules/analysis { Analysis }
import ../session
import ../words/conclusion
import ../words/notices { notices }
import ./evidence { Evidence }
import ./export_buttons { ExportButtons }

pub view Verdict(found: Analysis) {
  live is_solvable = found.is_solvable()

  <section class="panel verdict" class.solvable={@is_solvable}>
    <div role="status">
      <h2>
        <Icon name={if @is_solvable { icons.circle_check } else { icons.octagon_alert }}/>
        {conclusion.headline(found)}
      </h2>
      <p>{conclusion.explanation(found)}</p>
    </div>
    if found.verdict is :singular(witness) { <Evidence found={found} witness={witness}/> }
    if conclusion.causes(found) is some(causes) { <p class="causes">{causes}</p> }
    if conclusion.blame(found) is some(blame) { <p class="blame">{blame}</p> }
    for notice in notices(found) {
      <p class="notice" class.warning={notice.is_warning}>
        <Icon name={if notice.is_warning { icons.triangle_alert } else { icons.info }}/>
        {notice.text}
      </p>
    }
    <ExportButtons found={found} file_name={session.source.name}/>
  </section>
}
