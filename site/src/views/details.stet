import widgets/tabs

import ../rules/analysis { Analysis }
import ../selection { Selection }
import ../session
import ./block_table { BlockTable }
import ./cause_table { CauseTable }
import ./excerpt { Excerpt }
import ./finding_table { FindingTable }

type Tab = causes | findings | blocks

pub view Details(found: Analysis, selection: Selection, on.pick: Selection) {
  var tab = first_tab(found)

  <section class="panel details">
    <Figures found={found}/>
    <tabs.Tabs
      id="details"
      aria-label="Details"
      items={Tab.all}
      selected={@tab}
      on.select={@tab = value}
    >
      view label(item) {
        match item {
          :causes => {
            "Causes " <span class="badge">{found.causes.size.with_commas()}</span>
          }
          :findings => {
            "Findings " <span class="badge">{found.findings.size.with_commas()}</span>
          }
          :blocks => {
            "Blocks " <span class="badge">{found.ordering.blocks.size.with_commas()}</span>
          }
        }
      }
    </tabs.Tabs>
    <tabs.Panel id="details" class="stack">
      match @tab {
        :causes => <CauseTable found={found} selection={selection} on.pick={on.pick(value)}/>
        :findings => <FindingTable found={found} selection={selection} on.pick={on.pick(value)}/>
        :blocks => <BlockTable found={found} selection={selection} on.pick={on.pick(value)}/>
      }
    </tabs.Panel>
    if selection is :dot(_, line) {
      <Excerpt text={session.source.text} line={line} margin={1}/>
    }
  </section>
}

fn first_tab(found: Analysis) -> Tab {
  if not found.causes.is_empty() { return :causes }
  if found.findings.is_empty() { :blocks } else { :findings }
}

view Figures(found: Analysis) {
  <dl class="figures">
    <div>
      <dt>"Structural rank"</dt>
      <dd>
        {found.rank.with_commas()}
        <small>" of {found.matrix.full_rank().with_commas()}"</small>
      </dd>
    </div>
    <div><dt>"Nonzeros"</dt><dd>{found.nonzero_count().with_commas()}</dd></div>
    <div><dt>"Blocks"</dt><dd>{found.ordering.blocks.size.with_commas()}</dd></div>
    <div><dt>"Independent groups"</dt><dd>{found.ordering.group_count.with_commas()}</dd></div>
  </dl>
}
