"""Reads the words in a PDF. It knows just enough of the format for what Chromium writes."""
import re
import zlib


def sheets_of(pdf):
    """The words on each sheet, in the order that they were drawn."""
    parts = dict(re.findall(rb"(\d+) 0 obj\n(.*?)\nendobj\n", pdf, re.S))

    def stream(part, name):
        number = re.search(rb"/%s (\d+) 0 R" % name, part)[1]
        return zlib.decompress(parts[number].split(b"stream\n", 1)[1]).decode("latin-1")

    def letters_of(font):
        table, letters = stream(font, b"ToUnicode").split("endcodespacerange")[1], {}
        for first, last, to in re.findall(r"^<(\w+)>(?: <(\w+)>)? <(\w+)>$", table, re.M):
            for step in range(int(last or first, 16) - int(first, 16) + 1):
                units = (int(to, 16) + step).to_bytes(len(to) // 2, "big")
                letters[int(first, 16) + step] = units.decode("utf-16-be")
        return letters

    def words_on(page):
        fonts = {name.decode(): parts[at] for name, at in re.findall(rb"/(F\d+) (\d+) 0 R", page)}
        fonts, text = {name: letters_of(font) for name, font in fonts.items()}, ""
        for name, glyphs in re.findall(r"/(F\d+) \S+ Tf|<(\w+)> Tj", stream(page, b"Contents")):
            if name:
                letters, text = fonts[name], text + " "
            text += "".join(letters[int(glyph, 16)] for glyph in re.findall("....", glyphs))
        return text.split()

    return [words_on(part) for part in parts.values() if part.startswith(b"<</Type /Page\n")]
