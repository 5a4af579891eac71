"""Helps to run the server on data that an earlier build saved.

Each archive here is that build's data folder, without its reserved space, and has one team, Ann's.
test/upgrade_NAME.py opens NAME.tar.gz."""
import os
import tarfile

from service import Model, call


def unpack(name):
    with tarfile.open(os.path.join(os.path.dirname(__file__), f"{name}.tar.gz")) as archive:
        archive.extractall()


def anns_models():
    """Logs in. Returns her models as they're listed, and a Model for each."""
    token = call("POST", "/login", {"name": "ann", "password": "a long password"})["token"]
    shown = call("GET", "/models", token=token)["models"]
    return shown, [Model(token, it["classes"], it["id"]) for it in shown]


def answer(model, vector, **naming):
    """The fit that answers, its floor, and the vector's probabilities."""
    reply = model.post("/calibrate", {"vectors": [vector], **naming})
    return reply["fit"], reply["floor"], reply["results"][0]["probabilities"]
