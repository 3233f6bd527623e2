"""Builds registers of one site, in the form that a backup has."""

STATIONS = "infeed film forming sealing cutting coding outfeed drive control guard".split()


def type_at(station, version):
    return station * 100 + version


def swap(station, old, new, **conditions):
    return {"target": type_at(station, old), "remedy": {"swap": type_at(station, new)}, **conditions}


def forks(*widths, old=0):
    """At each station, this many replacements for one type."""
    return [swap(at, old, old + 1 + new) for at, width in enumerate(widths) for new in range(width)]


def register_for(bulletins, serials, recorded, versions=45, models=1):
    """A machine for each serial number, with the oldest type at each of its first `recorded`
    stations. The machines take the models in turn, and each bulletin has a kit of its own."""
    def filed(records):
        return [[it["id"], it] for it in records]

    machines = range(len(serials))
    return {
        "customers": filed([{"id": 1, "name": "Acme"}]),
        "sites": filed([{"id": 1, "customer": 1, "name": "Ulm"}]),
        "models": filed({"id": id, "code": f"FW-{id}", "name": "Wrapper"} for id in range(models)),
        "machines": filed(
            {"id": id, "site": 1, "name": f"Line {id}", "model": id % models, "serial": serials[id]}
            for id in machines),
        "types": filed(
            {"id": type_at(at, version), "code": f"T-{at}-{version}", "name": "Type", "station": station}
            for at, station in enumerate(STATIONS) for version in range(versions)),
        "kits": filed({"id": id, "number": f"K-{id}", "name": "Kit", "lines": []}
                      for id in range(len(bulletins))),
        "bulletins": filed({"id": id, "number": f"SB-{id}", "title": "Swap", "kits": [id], **it}
                           for id, it in enumerate(bulletins)),
        "inventory": {"last_id": 10 * len(machines), "modules": [
            {"id": 10 * id + at, "type_id": type_at(at, 0), "station": STATIONS[at], "machine": id}
            for id in machines for at in range(recorded)]},
        "next_id": 10_000,
    }
