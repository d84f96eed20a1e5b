"""Prints a screen to a PDF in Chromium, since a scene's tab isn't split into sheets of paper."""
import base64
import json
import re


def pages_of(send, selector):
    """Returns, for each printed page, the first words of each match of `selector` that's on it.

    A PDF's text is hard to read back, but its links aren't. So each match is wrapped in one.
    """
    add_links = """selector => [...document.querySelectorAll(selector)].forEach(element => {
        const link = document.createElement("a");
        link.href = "http://printed.invalid/" + element.textContent.match(/[\\w ]*/)[0].replaceAll(" ", "_");
        link.append(...element.childNodes);
        element.append(link);
    })"""
    send("Runtime.evaluate", expression=f"({add_links})({json.dumps(selector)})")
    pdf = base64.b64decode(send("Page.printToPDF")["data"]).decode("latin-1")

    objects = dict(re.findall(r"(?ms)^(\d+) 0 obj\n(.*?)\nendobj", pdf))
    pages = []
    for page in filter(re.compile(r"/Type /Page\b").search, objects.values()):
        links = re.findall(r"(\d+) 0 R", "".join(re.findall(r"(?s)/Annots \[(.*?)\]", page)))
        words = re.findall(r"printed\.invalid/(\w+)", "".join(objects[link] for link in links))
        pages.append({it.replace("_", " ") for it in words})
    return pages
