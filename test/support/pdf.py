"""Reads the text of a PDF that Chromium has written. It knows no more of the format than that needs."""
import re
import zlib


def sheets_of(pdf):
    """The text of each sheet, with no white space."""
    objects = dict(re.findall(rb"(?:^|\n)(\d+) 0 obj\n(.*?)\nendobj", pdf, re.S))

    def linked(body, key):
        return objects[re.search(rb"/%s (\d+) 0 R" % key, body)[1]]

    def unpacked(body):
        head, stream = body.split(b"stream\n", 1)
        return zlib.decompressobj().decompress(stream) if b"/FlateDecode" in head else stream

    def letters_of(font):
        letters, table = {}, unpacked(linked(font, b"ToUnicode"))
        for line in table.split(b"endcodespacerange")[1].splitlines():
            codes = re.findall(rb"<(\w+)>", line)
            if len(codes) == 2:
                letters[int(codes[0], 16)] = bytes.fromhex(codes[1].decode()).decode("utf-16-be")
            elif len(codes) == 3:
                first, last, start = (int(it, 16) for it in codes)
                letters.update({it: chr(start + it - first) for it in range(first, last + 1)})
        return letters

    def text_of(page):
        fonts = {name: letters_of(objects[id]) for name, id in re.findall(rb"/(F\d+) (\d+) 0 R", page)}
        text, letters = "", {}
        for font, glyphs in re.findall(rb"/(F\d+) \S+ Tf|<(\w+)> Tj", unpacked(linked(page, b"Contents"))):
            letters = fonts[font] if font else letters
            text += "".join(letters[int(it, 16)] for it in re.findall(rb"\w{4}", glyphs))
        return squeezed(text)

    return [text_of(body) for body in objects.values() if re.match(rb"<</Type /Page\s", body)]


def squeezed(text):
    return "".join(text.split())
