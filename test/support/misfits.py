"""Finds what doesn't fit: in the open dialog or notice if there is one, and otherwise in the whole page.

Each check is a JavaScript generator of faults. It's given that root, and the pieces that are in it.
"""

# Each check may use these. Up to a pixel is put down to rounding.
TOOLS = """
  const slack = 1
  const name = node => `"${node.textContent.trim().slice(0, 30) || node.ariaLabel || node.getAttribute("class") || node.tagName}"`
"""

# A piece is a control, a drawing or one line of a text. A line's box is taller than its letters.
FIND_PIECES = """root => {
  const pieces = [...root.querySelectorAll("button, .button, .glyph, .progress span, .suggestion .outline, .doubt-mark")]
    .map(node => ({ node, box: node.getBoundingClientRect() }))
  for (const texts = document.createTreeWalker(root, NodeFilter.SHOW_TEXT); texts.nextNode(); ) {
    const node = texts.currentNode, range = new Range()
    if (!node.data.trim() || node.parentElement.closest(".stage")) continue
    range.selectNodeContents(node)
    for (const { x, y, width, height } of range.getClientRects())
      pieces.push({ node, box: new DOMRect(x, y + height * 0.15, width, height * 0.7) })
  }
  return pieces.filter(({ box }) => box.width > 0)
}"""

TOO_WIDE = """function* (root) {
  for (const element of [document.documentElement, root, ...root.querySelectorAll(":not(svg, svg *)")]) {
    const clips = element == document.documentElement || getComputedStyle(element).overflowX != "visible"
    if (clips && element.scrollWidth > element.clientWidth) yield `${element.tagName} is too wide`
  }
}"""

OFF_THE_SCREEN = """function* (root, pieces) {
  for (const { node, box } of pieces)
    if (box.left < 0 || box.right > document.documentElement.clientWidth) yield `${name(node)} is off the screen`
}"""

OUT_OF_ITS_BOX = """function* (root, pieces) {
  for (const { node, box } of pieces) {
    for (let holder = node.parentElement; root.contains(holder); holder = holder.parentElement) {
      if (!holder.matches("button, .button, .slip, .tinted, .answer, .seal, li, .tally div, .passage, dialog")) continue
      const edge = holder.getBoundingClientRect(), scrolls = holder.tagName == "DIALOG"
      const excess = Math.max(edge.left - box.left, box.right - edge.right, scrolls ? 0 : edge.top - box.top, scrolls ? 0 : box.bottom - edge.bottom)
      if (excess > slack) yield `${name(node)} leaves its box`
    }
  }
}"""

OVERLAPPING = """function* (root, pieces) {
  for (const [index, { node, box }] of pieces.entries()) {
    for (const { node: other, box: its } of pieces.slice(index + 1)) {
      const across = Math.min(box.right, its.right) - Math.max(box.left, its.left)
      const down = Math.min(box.bottom, its.bottom) - Math.max(box.top, its.top)

      // In the chart, a doubt's mark is pinned to its egg.
      const isPinned = node.closest?.(".clutch a")?.contains(other) && other.closest?.(".doubt-mark")
      if (across > slack && down > slack && !node.contains(other) && !other.contains(node) && !isPinned)
        yield `${name(node)} overlaps ${name(other)}`
    }
  }
}"""

CHECKS = [TOO_WIDE, OFF_THE_SCREEN, OUT_OF_ITS_BOX, OVERLAPPING]


def find_misfits(page):
    return page.run(f"""() => {{ {TOOLS}
      const root = document.querySelector("dialog, :popover-open:has(*)") ?? document.body
      const pieces = ({FIND_PIECES})(root)
      return [{", ".join(CHECKS)}].flatMap(check => [...check(root, pieces)])
    }}""")
