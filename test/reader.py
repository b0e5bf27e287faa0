# A helper for the scripts. It runs the built program, and reads the saved picture as a user would:
# it finds the panels, the legend, the ticks and the words, without being told where they are.
import re
from collections import namedtuple
from fractions import Fraction

import program

INK = {bytes.fromhex("a9adba"), bytes.fromhex("f2f3f7")}
CYAN = bytes.fromhex("5ff5ff")
HATCH = {bytes.fromhex("80848e"), bytes.fromhex("2c2e36")}

# What each character should look like. It isn't taken from the program, whose font could be wrong.
SPECIMEN = """
0     1     2     3     4     5     6     7     8     9     .     ,     a     c     d     e
 ###    #    ###   ###     #  #####   ##  #####  ###   ###                              #
#   #  ##   #   # #   #   ##  #      #        # #   # #   #                             #
#   #   #       #     #  # #  ####  #        #  #   # #   #              ###   ###   ####  ###
#   #   #      #    ##  #  #      # ####    #    ###   ####                 # #     #   # #   #
#   #   #     #       # #####     # #   #  #    #   #     #              #### #     #   # #####
#   #   #    #    #   #    #  #   # #   #  #    #   #    #   ##    ##   #   # #   # #   # #
 ###   ###  #####  ###     #   ###   ###   #     ###   ##    ##    ##    ####  ###   ####  ###
                                                                    #
                                                                   #

g     h     i     k     l     m     n     o     p     r     s     t     u     v     w     z     :     +     ~
      #       #   #      ##                                        #
      #           #       #                                        #                                    #
 #### ####   ##   #  #    #   ## #  ####   ###  ####  # ##   #### ####  #   # #   # #   # #####  ##     #    #
#   # #   #   #   # #     #   # # # #   # #   # #   # ##  # #      #    #   # #   # #   #    #   ##   ##### # # #
#   # #   #   #   ##      #   # # # #   # #   # #   # #      ###   #    #   # #   # # # #   #           #      #
#   # #   #   #   # #     #   # # # #   # #   # #   # #         #  #  # #   #  # #  # # #  #     ##     #
 #### #   #  ###  #  #   ###  # # # #   #  ###  ####  #     ####    ##   ####   #    # #  #####  ##
    #                                           #
 ###                                            #
"""

# Each dot is two pixels square. A character's cell has room for a descender, which a digit leaves.
CELL_WIDTH, CELL_HEIGHT, DIGIT_HEIGHT = 12, 18, 14
CELL = [(x, y) for x in range(CELL_WIDTH) for y in range(CELL_HEIGHT)]
GLYPHS = {
    name: {(x, y) for x, y in CELL if lines[y // 2].ljust(114)[at + x // 2] == "#"}
    for names, *lines in (block.split("\n") for block in SPECIMEN.strip("\n").split("\n\n"))
    for at, name in enumerate(names)
    if name != " "
}

# `right` and `bottom` are just outside the box. Only a label has text.
Box = namedtuple("Box", "left top right bottom text", defaults=[None])


def nanos(text):
    number, unit = re.fullmatch(r"([\d.]+)(s|ms|us|ns|)", text).groups()
    return Fraction(number) * {"s": 10**9, "ms": 10**6, "us": 10**3, "ns": 1, "": 1}[unit]


def middle(box):
    return (box.left + box.right) // 2, (box.top + box.bottom) // 2


def read_labels(ink):
    """Fails unless all the ink is whole characters, so labels can't overlap or be painted over."""
    unread, characters = set(ink), []
    for first_x, first_y in sorted(ink):
        if (first_x, first_y) not in unread:
            continue
        for name, dots in GLYPHS.items():
            left, top = first_x - min(dots)[0], first_y - min(dots)[1]
            if all(((left + x, top + y) in ink) == ((x, y) in dots) for x, y in CELL):
                characters.append((top, left, name))
                unread -= {(left + x, top + y) for x, y in dots}
                break
        else:
            raise AssertionError(f"the ink at {first_x}, {first_y} isn't a character")

    labels = []
    for top, left, name in sorted(characters):
        start, text = left, ""
        if labels and labels[-1].top == top and left - labels[-1].right in (0, CELL_WIDTH):
            before = labels.pop()
            start, text = before.left, before.text + " " * (left > before.right)
        labels.append(Box(start, top, left + CELL_WIDTH, top + DIGIT_HEIGHT, text + name))
    return labels


class Picture:
    def __init__(self, arguments):
        program.draw(arguments)
        with open("map.ppm", "rb") as file:
            magic, size, depth, data = file.read().split(b"\n", 3)
        width, height = map(int, size.split())
        assert (magic, depth, len(data)) == (b"P6", b"255", width * height * 3)

        # All but the background, by its (x, y).
        pixels = enumerate(data[at : at + 3] for at in range(0, len(data), 3))
        self.pixels = {(at % width, at // width): rgb for at, rgb in pixels if rgb != data[:3]}
        self.ink = {at for at, pixel in self.pixels.items() if pixel in INK}
        *self.panels, self.strip, self.hatch_swatch, self.target_swatch = self.find_boxes()

        self.slack_ticks = [self.take_ticks_left_of(panel) for panel in self.panels]
        self.scale_ticks = [self.take_ticks_below(panel) for panel in self.panels]
        self.level_ticks = self.take_ticks_below(self.strip)
        self.labels = read_labels(self.ink)

    def find_boxes(self):
        """The colored rectangles, in reading order."""
        colored = self.pixels.keys() - self.ink
        for left, top in self.pixels:
            if (left, top) in colored and not {(left - 1, top), (left, top - 1)} & colored:
                right, bottom = left, top
                while (right, top) in colored:
                    right += 1
                while (left, bottom) in colored:
                    bottom += 1
                yield Box(left, top, right, bottom)

    def take_line(self, x, y, step_x, step_y):
        """Erases the line of ink that starts here, and says whether there was one."""
        was_there = (x, y) in self.ink
        while (x, y) in self.ink:
            self.ink.remove((x, y))
            x, y = x + step_x, y + step_y
        return was_there

    def take_ticks_left_of(self, box):
        return [y for y in range(box.top, box.bottom) if self.take_line(box.left - 1, y, -1, 0)]

    def take_ticks_below(self, box):
        return [x for x in range(box.left, box.right) if self.take_line(x, box.bottom, 0, 1)]

    def take_label(self, is_wanted):
        """The text of the only label that passes the test. Each label can be taken once."""
        found = [label for label in self.labels if is_wanted(label)]
        assert len(found) == 1, f"expected one label, but found {found} among {self.labels}"
        self.labels.remove(found[0])
        return found[0].text

    def take_label_below(self, x, y):
        return self.take_label(lambda it: middle(it)[0] == x and 0 < it.top - y < DIGIT_HEIGHT)

    def take_label_left_of(self, x, y):
        return self.take_label(lambda it: middle(it)[1] == y and 0 < x - it.right < CELL_WIDTH)

    def take_label_right_of(self, x, y):
        return self.take_label(lambda it: it.top < y < it.bottom and 0 < it.left - x < CELL_WIDTH)

    def take_levels(self):
        return [Fraction(self.take_label_below(x, self.strip.bottom)) for x in self.level_ticks]

    def colors(self, box):
        rows, columns = range(box.top, box.bottom), range(box.left, box.right)
        return {self.pixels[x, y] for y in rows for x in columns}
