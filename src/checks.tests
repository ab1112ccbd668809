import tasks
import server/scenarios { TestClient, kill, move_clock, start, wait }
import ../share/condition { found, leaf_named }
import ./catalog
import ./helpers {
  begun, discard_as_shown, discard_check, enter, entry_for, entry_of, examine_all, finish,
  handle_of, invited, joined, lend, rewrite, seen_by, signed_in, take_back,
}
import ./main { play }
import ./people

with scenarios

// Whether every call that would mark or sign this check is refused, with these words.
fn cannot_mark(person: TestClient, key: CheckKey, reason: Str) -> Bool {
  (handle, leaf) = (handle_of(person, key), leaf_named("A1"))
  replies = [
    person.post_call(Server.checks.mark(handle, leaf, :loose, true)),
    person.post_call(Server.checks.annotate(handle, leaf, Edit.of("", "Torn"))),
    person.post_call(Server.checks.set_examined(handle, "A", false)),
    person.post_call(Server.checks.remark(handle, Edit.of("", "Rubbed"))),
    person.post_call(Server.checks.sign(Seen.of(seen_by(person, key).revision))),
  ]
  replies.all(reply => reply.status() == 403 and reply.contains(reason))
}

test "nobody can change or discard a signed check, even after a restart" {
  play(() => {
    (cat, (ann, ann_id)) = (signed_in("admin"), invited("ann"))
    key = begun(ann, enter(cat))
    finish(ann, key, [("B2", :missing)])
    signed = seen_by(ann, key)
    kill()
    start([])
    for person in [copy ann, copy cat] {
      expect cannot_mark(person, key, "has been signed")
      expect discard_as_shown(person, signed) fails e and e.kind is :forbidden
    }

    _ = rewrite(cat, key.0, entry_for("Another title"))
    _ = cat.send(Server.people.rename(ann_id, Edit.of("ann", "Someone else")))
    renamed = CheckSummary { ..signed.summary, checker: "Someone else" }
    expect seen_by(ann, key) == CheckView { ..signed, summary: renamed }
    expect signed.summary.sign_off?.title == "Herbal" and signed.summary.sign_off?.name == "ann"
  })
}

test "only its checker marks a check, and only they or a cataloger discard it" {
  play(() => {
    (cat, ann, bo) = (signed_in("admin"), joined("ann"), joined("bo"))
    key = begun(ann, enter(cat))
    expect cannot_mark(bo, key, "who began") and cannot_mark(cat, key, "who began")
    expect discard_check(bo, key) fails e and e.kind is :forbidden
    person = if each(true, false) { ann } else { cat }
    discard_check(person, key)
    expect seen_by(bo, key) fails e and e.kind is :not_found
  })
}

test "a book's gatherings are fixed for as long as it has a check" {
  play(() => {
    (cat, ann) = (signed_in("admin"), joined("ann"))
    id = enter(cat)
    key = begun(ann, id)
    expect rewrite(cat, id, entry_for("Herbal", "A8")) fails e
      and e.message.contains("has been checked")
    removing = Server.catalog.remove(id, Seen.of(entry_of(cat, id)))
    expect cat.send(removing) fails e and e.message.contains("has been checked")

    discard_check(ann, key)
    expect rewrite(cat, id, entry_for("Herbal", "A8")).formula == "A⁸"
  })
}

test "a check isn't signed with a gathering left out, or with a mark that wasn't seen" {
  play(() => {
    ann = joined("ann")
    key = begun(ann, enter(signed_in("admin")))
    examine_all(ann, key)
    ann.send(Server.checks.set_examined(handle_of(ann, key), "B", false))
    expect ann.send(Server.checks.sign(Seen.of(seen_by(ann, key).revision))) fails e
      and e.message == "Gathering B hasn't been examined yet."

    examine_all(ann, key)
    stale = seen_by(ann, key)
    handle = stale.revision.handle
    match each(0..3) {
      0 => ann.send(Server.checks.mark(handle, leaf_named("A1"), :loose, true))
      1 => _ = ann.send(Server.checks.annotate(handle, leaf_named("A1"), Edit.of("", "Torn")))
      else => _ = ann.send(Server.checks.remark(handle, Edit.of("", "Rubbed")))
    }

    expect ann.send(Server.checks.sign(Seen.of(stale.revision))) fails e
      and e.code == "changed_elsewhere"
  })
}

test "a leaf that the book doesn't have can't be marked" {
  play(() => {
    cat = signed_in("admin")
    (key, name) = (begun(cat, enter(cat)), each("A5", "C1"))
    expect cat.send(Server.checks.mark(handle_of(cat, key), leaf_named(name), :loose, true)) fails e
      and e.message == "This book has no leaf {name}."
  })
}

test "an insert that the book doesn't have can't be marked" {
  play(() => {
    cat = signed_in("admin")
    handle = handle_of(cat, begun(cat, enter(cat, "Herbal", "A4(A2+1)")))
    (name, count) = each(("A2", 2), ("A3", 1))
    stray = Leaf { ..leaf_named(name), addition: :insert(count) }
    expect cat.send(Server.checks.mark(handle, stray, :loose, true)) fails e
      and e.message == "This book has no leaf {name}+{count}."
  })
}

test "a stub can't be marked or noted, but its gathering can be examined" {
  play(() => {
    cat = signed_in("admin")
    key = begun(cat, enter(cat, "Herbal", "A8(-A1)"))
    (handle, stub) = (handle_of(cat, key), leaf_named("A1"))
    expect cat.send(Server.checks.mark(handle, stub, each(Flaw.all), true)) fails e
      and e.message == "This book has no leaf A1."
    expect cat.send(Server.checks.annotate(handle, stub, Edit.of("", "Torn"))) fails e
      and e.message == "This book has no leaf A1."
    expect cat.send(Server.checks.set_examined(handle, "B", true)) fails e
      and e.message == "This book has no gathering B."
    finish(cat, key)
    expect seen_by(cat, key).inspection == Inspection { examined: ["A"] }
  })
}

test "a new check starts from the last one's marks and notes, with nothing examined or remarked" {
  play(() => {
    (cat, ann) = (signed_in("admin"), joined("ann"))
    id = enter(cat)
    finish(cat, begun(cat, id), [("A2", :stained)])
    occasion = each("shelf", "outgoing", "returning")
    last = if occasion == "returning" { lend(cat, id) } else { begun(cat, id) }
    handle = handle_of(cat, last)
    _ = cat.send(Server.checks.annotate(handle, leaf_named("A2"), Edit.of("", "Wax")))
    _ = cat.send(Server.checks.annotate(handle, leaf_named("A3"), Edit.of("", "Inscribed")))
    _ = cat.send(Server.checks.remark(handle, Edit.of("", "Rubbed")))
    finish(cat, last, [("B1", :loose)])

    next = match occasion {
      "shelf" => begun(ann, id)
      "outgoing" => lend(ann, id)
      else => take_back(ann, last)
    }

    var findings = found([("B1", :loose)])
    findings.set(leaf_named("A2"), Finding { condition: :stained, note: "Wax" })
    findings.set(leaf_named("A3"), Finding { note: "Inscribed" })
    expect seen_by(ann, next).inspection == Inspection { findings }
  })
}

test "of three people who begin to check a book at once, one does" {
  play(() => {
    id = enter(signed_in("admin"))
    team = ["ann", "bo", "cy"].map(name => joined(name))
    replies =
      simulate(only: [], () => tasks.map_index(3, i => team[i].post_call(Server.checks.begin(id))))
    expect replies.count(reply => reply.status() == 200) == 1
    expect replies.count(reply => reply.contains("is already checking this book")) == 2
  })
}

test "of a mark and a signing that are sent at once, only one goes through" {
  play(() => {
    cat = signed_in("admin")
    revision = ready_to_sign(cat, enter(cat, "Herbal", "A2"), :stained).revision
    statuses = simulate(only: [], () => tasks.map_index(2, i => {
      if i == 0 {
        return cat.post_call(Server.checks.sign(Seen.of(revision))).status()
      }

      cat.post_call(Server.checks.mark(revision.handle, leaf_named("A1"), :missing, true)).status()
    }))

    saved = seen_by(cat, revision.handle.check_key)
    is_signed = saved.summary.sign_off is not none
    expect statuses == if is_signed { [200, 403] } else { [400, 200] }
    expect saved.inspection.findings == found([("A1", if is_signed { :stained } else { :missing })])
  })
}

test "an old screen can't discard the check that has taken a discarded one's number" {
  play(() => {
    (cat, ann) = (signed_in("admin"), joined("ann"))
    id = enter(cat)
    first = seen_by(cat, begun(ann, id))
    discard_as_shown(ann, first)
    wait(1s)
    _ = begun(ann, id)
    expect discard_as_shown(cat, first) fails e and e.code == "changed_elsewhere"
  })
}

// The time of a change stands still until the clock has caught up, so both checks begin at once.
test "an old screen can't sign another check that began while the clock was set back" {
  play(() => {
    cat = signed_in("admin")
    id = enter(cat)
    move_clock(-50s)
    first = ready_to_sign(cat, id, :stained)
    discard_as_shown(cat, first)
    second = ready_to_sign(cat, id, :missing)
    expect second.summary.begun_at == first.summary.begun_at
    expect cat.send(Server.checks.sign(Seen.of(first.revision))) fails e
      and e.code == "changed_elsewhere"
  })
}

fn ready_to_sign(person: TestClient, book_id: Str, first_leaf: Flaw) -> CheckView {
  key = begun(person, book_id)
  person.send(Server.checks.mark(handle_of(person, key), leaf_named("A1"), first_leaf, true))
  examine_all(person, key)
  seen_by(person, key)
}

test "a check is signed once and kept, even if the server crashes or its disk fails" {
  play(() => {
    cat = signed_in("admin")
    key = begun(cat, enter(cat))
    examine_all(cat, key)
    draft = seen_by(cat, key)
    (same_call, signing) =
      (cat.with_header("idempotency-key", "sign"), Server.checks.sign(Seen.of(draft.revision)))
    _ = simulate(() => same_call.post_call(signing))
    same_call.send(signing)
    expect seen_by(cat, key).summary.sign_off is not none
      and seen_by(cat, key).inspection == draft.inspection
  })
}
