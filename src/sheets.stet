// Decides which parts of the key go on which sheet, and in which column. A sheet is one A4 page
// of the key's picture.
import ./svg_page { Block }

// The blocks at the top are as wide as the sheet, and the two columns go under them.
pub data Sheet { top: List<Block> = [], left: List<Block> = [], right: List<Block> = [] }

fn height(blocks: [Block]) -> Int { blocks.sum(block => block.height) }

pub spec fn Sheet.fits(self, room: Int) -> Bool {
  rest = room - @top.sum(block => block.height)
  @left.sum(block => block.height) <= rest and @right.sum(block => block.height) <= rest
}

// Fills sheets that have `room` pixels each with the sections, then the heading, and then the
// steps.
pub fn lay_out(sections: [Block], heading: Block, steps: [Block], room: Int) -> List<Sheet> {
  require every section in sections { section.height <= room }
  require steps.size > 0 and heading.height >= 0
  require every step in steps { 0 <= step.height <= room - heading.height }

  // Every block is whole, on one sheet, and in order, and none runs off the bottom.
  claim result.flat_map(sheet => sheet.top) == sections + [heading]
  claim result.flat_map(sheet => sheet.left + sheet.right) == steps
  claim every sheet in result { sheet.fits(room) }
  claim every sheet in result { sheet.top.size + sheet.left.size > 0 }

  var filled = List<Sheet>(), sheet = Sheet {}
  for at, section in sections {
    invariant filled.flat_map(done => done.top) + sheet.top == sections[..at]
    invariant filled.flat_map(done => done.left + done.right).is_empty()
    invariant sheet.left.is_empty() and sheet.right.is_empty() and sheet.fits(room)
    invariant every done in filled { done.fits(room) and done.top.size + done.left.size > 0 }

    if height(sheet.top) + section.height > room { filled.push(replace(edit sheet, Sheet {})) }
    sheet.top.push(section)
  }

  // The heading stays with the first step.
  if height(sheet.top) + heading.height + steps[0].height > room {
    filled.push(replace(edit sheet, Sheet {}))
  }

  sheet.top.push(heading)
  for at, step in steps {
    invariant filled.flat_map(done => done.top) + sheet.top == sections + [heading]
    invariant filled.flat_map(done => done.left + done.right) + sheet.left + sheet.right
      == steps[..at]
    invariant sheet.fits(room) and sheet.top.size + sheet.left.size > 0
    invariant every done in filled { done.fits(room) and done.top.size + done.left.size > 0 }

    spare = room - height(sheet.top) - step.height
    if sheet.right.is_empty() and height(sheet.left) <= spare {
      sheet.left.push(step)
    } else if height(sheet.right) <= spare {
      sheet.right.push(step)
    } else {
      filled.push(replace(edit sheet, Sheet { left: [step] }))
    }
  }

  filled + [sheet]
}
