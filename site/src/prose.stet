// A briefing or someone's reasoning, which may have tables that were pasted from a spreadsheet.

// Each of a block's lines keeps its line break, so that a blank one beside a table still shows.
type Block = lines(Text) | rows(List<List<Text>>)

pub view Prose(text: Str) {
  <div>
    for i, block in blocks(text) key i {
      match block {
        :lines(lines) => <p>{lines}</p>
        :rows(rows) => <PastedTable rows={rows}/>
      }
    }
  </div>
}

// Nothing says whether the first row has headings, so it's drawn like the rest.
view PastedTable(rows: [List<Text>]) {
  <div class="pasted-table" role="group" aria-label="Table" tabindex="0">
    <table>
      <tbody>
        for i, row in rows key i {
          <tr>
            for j, cell in row key j { <td>{cell}</td> }
          </tr>
        }
      </tbody>
    </table>
  </div>
}

fn blocks(text: Str) -> List<Block> {
  text.lines().chunks_by(line => line.has('\t')).map(run => {
    if run[0].has('\t') {
      Block.rows(run.map(line => line.split('\t').list().map(cell => Text(cell))))
    } else {
      Block.lines("{run.join("\n")}\n")
    }
  })
}

expect blocks("a  b\n\nc") == [Block.lines("a  b\n\nc\n")]
expect blocks("\tb\r\n\r\nc\t\t") == [Block.rows([["", "b"]]), :lines("\n"), :rows([["c", "", ""]])]
