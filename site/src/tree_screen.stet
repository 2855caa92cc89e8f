// The drawing of a tree, in which questions branch from the outcomes that they suppose.
import icons { Icon }
import locale
import ../../share/chances { estimate_label }
import ../../src/questions
import ../../src/trees { Branch, Node }
import ./layout { Shell }
import ./scale { Track, along }

view TreeScreen(id: Text) at "/questions/{id}/tree" in Shell {
  live question = await Server.questions.details(id)
  live nodes = await Server.trees.drawing(id)
  live branches = by_branch(@nodes)
  live volcano = @nodes.first()?.volcano else @question.wording.volcano

  <title>"Event tree: {@volcano}"</title>
  <div class="unprinted">
    <a class="back" href="/questions/{id}">
      <Icon name={icons.arrow_left}/>{@question.wording.title}
    </a>
  </div>
  <hgroup>
    <p class="eyebrow">{@volcano}</p>
    <h1>"Event tree"</h1>
    <p>
      "A follow-up's pooled odds only hold if what it supposes happens. Overall odds are the chance of the whole path, from the top."
    </p>
  </hgroup>
  if @nodes.is_empty() { <p class="alert">"This tree has nothing to show you."</p> }
  <div class="tree"><Questions branches={@branches} from={none}/></div>
}

type Branches = Map<Branch?, List<Node>>

fn by_branch(nodes: [Node]) -> Branches {
  var branches = Branches()
  for node in nodes { branches.get_or_insert(node.branches_from, []).push(node) }

  branches
}

view Questions(branches: Branches, from: Branch?) {
  nodes = branches.get(from) else return

  for node in nodes {
    <div class="node">
      <Heading node={node}/>
      <ul>
        for i, name in node.outcomes key i {
          <li>
            <div class="outcome">
              <span class="name">{name}</span><Odds node={node} position={i}/>
            </div>
            <Questions branches={branches} from={Branch { question_id: node.id, outcome: i }}/>
          </li>
        }
      </ul>
    </div>
  }
}

view Heading(node: Node) {
  <div class="asked">
    if not node.supposing.is_empty() {
      <small class="muted supposed">"Supposing: {node.supposing}"</small>
    }
    <a href="/questions/{node.id}">{node.title}</a>
    match node.stage {
      :draft => <span class="badge">"Draft"</span>
      :open => <span class="badge warning">"Open"</span>
      :closed if node.pooled is none => <span class="badge danger">"Called off"</span>
      :closed => <span class="badge success">"Closed"</span>
    }
    <small class="muted">{locale.date_time(node.since)}</small>
  </div>
}

view Odds(node: Node, position: Size) {
  pooled = node.pooled else return

  <Track class="plot wide-only">
    <div class="bar" style.width="{along(pooled[position])}%"></div>
  </Track>
  <span class="figure pooled"><strong>{estimate_label(pooled[position])}</strong>" pooled"</span>
  if node.overall is some(overall) {
    <span class="figure overall"><strong>{overall[position].label()}</strong>" overall"</span>
  }
}
