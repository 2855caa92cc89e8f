// What a follow-up supposes, with the definitions.
import ../../share/wording { Supposed, path_label }

pub view Supposing(path: [Supposed]) {
  if path.is_empty() { return }
  <div class="supposing">
    <strong>"Supposing: {path_label(path)}"</strong>
    for i, outcome in path key i {
      if outcome.definition.is_blank() { continue }
      <small>"{outcome.name}: {outcome.definition}"</small>
    }
  </div>
}
