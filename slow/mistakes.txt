# Each mistake has its file, the command that has to catch it, the right code and the wrong code.

# The rules, where a claim has to catch it.

rules/verdict.stet: stet prove judge
- strain_under(piece, forces.get(piece) else 0.0)
+ strain_under(piece, (forces.get(piece) else 0.0) / 2.0)

rules/verdict.stet: stet prove judge
-   match analyze(gorge, arranged(standing, arrangement), crane_x)
+   match analyze(gorge, arranged(standing, arrangement), min(crane_x, -1))

rules/verdict.stet: stet prove judge
- unstable(standing, Failure { piece, cause: :swung })
+ Verdict { ..unstable(standing, Failure { piece, cause: :swung }), failure: none }

rules/verdict.stet: stet prove furthest_over
- cause: if strain.kilograms < 0
+ cause: if strain.kilograms > 0

rules/verdict.stet: stet prove first_to_break
- overloaded.min_by(strain => breaking_moment(before, strain))
+ overloaded.max_by(strain => strain.percent)

rules/trial.stet: stet prove try_building
- :crossed => :opened
+ :crossed => if plan.steps.size > 60 { :gap_in_deck } else { :opened }

rules/schedule.stet: stet prove schedule
- if piece.is_stay() { 2 } else { 1 }
+ if piece.is_stay() or standing.size > 60 { 2 } else { 1 }

rules/schedule.stet: stet prove schedule
- ending: :snagged(:unattached)
+ ending: :snagged(:out_of_reach)

rules/crane.stet: stet prove nearest_stand
- (best - crane_x).abs() <= (x
+ (best - crane_x).abs() < (x

state/desk.stet: stet prove site/src/app.stet
- pub fn release_gold_line() { @bench.change(it => it.release_gold_line()) }
+ pub fn release_gold_line() { archive.keep_plans(@level, @plan, @shelf) }

rules/shelf.stet: stet prove exchanged
- if shelf.has(plan) { plan } else { wanted }
+ if shelf.has(plan) { plan } else { shelf[0] }

rules/best.stet: stet prove best_after
- opened.cost() < earlier.cost() { return
+ opened.cost() <= earlier.cost() { return

rules/drawable.stet: stet prove could_be_drawn
- pieces.filter(other => other != piece)
+ pieces.filter(other => other != piece or pieces.size > 90)

# The solver.

rules/frame.stet: stet test site/src/rules/physics.tests
- per_square * F64(deck.to.x - crane_x)
+ per_square * F64(min(deck.to.x - crane_x, 1))

rules/statics.stet: stet test site/src/rules/physics.tests
- least_stiffness = 0.01
+ least_stiffness = 0.0

rules/statics.stet: stet test site/src/rules/physics.tests
- force_if_taut > 1.0
+ force_if_taut > 1.0e30

rules/statics.stet: stet test site/src/rules/physics.tests
- least_lean = 0.001
+ least_lean = 100.0

# What the first tests of the drawing were aimed at.

picture/works.stet: stet test site/src/picture.tests --only failed
- "culprit" d={line(rod.from, rod.to)}
+ "culprit" d={line(rods[0].from, rods[0].to)}

motion/snapshot.stet: stet test site/src/picture.tests --only failed
- F64(crane_x - deck.from.x) / F64(deck.across())
+ F64(crane_x - deck.from.x)

picture/works.stet: stet test site/src/picture.tests --only members
- <path d={line(rod.from, rod.to)}
+ <path d={line(rod.from, rod.from.toward(rod.to, 0.5))}

picture/works.stet: stet test site/src/picture.tests --only members
- share = min(rod.percent / 100.0, 1.0)
+ share = max(rod.percent / 100.0, 1.0)

motion/snapshot.stet: stet test site/src/picture.tests --only members
- grip(step.piece, base) - base
+ grip(step.piece, base)

panels/timeline.stet: stet test site/src/picture.tests --only catalog
- dollars(kind.dollars_a_meter)
+ dollars(kind.kilograms_a_meter)

panels/timeline.stet: stet test site/src/picture.tests --only catalog
- pull_limit(kind) / 1000
+ pull_limit(:beam) / 1000

rules/trial.stet: stet test site/src/building.tests --only mend
- { @last_stage() - 1 } else
+ { max(@last_stage(), 1) } else

# The rest of the page.

picture/works.stet: stet test site/src/picture.tests --only members
-   d={line(rod.from, rod.to)}
+   d={line(rod.from, rod.from)}

picture/works.stet: stet test site/src/picture.tests --only members
- hue_for(rod.percent)} 100%
+ hue_for(0.0)} 100%

picture/works.stet: stet test site/src/picture.tests --only members
- 215.0 - percent * 3.2
+ 215.0 + percent * 3.2

picture/works.stet: stet test site/src/picture.tests --only snags
- class="unbuilt" d={line_of(piece)}
+ class="unbuilt" d={line_of(trial.plan.steps[0].piece)}

rules/trial.stet: stet test site/src/picture.tests --only snags
- @plan.steps[latest(@stages).done].piece
+ @plan.steps[0].piece

picture/works.stet: stet test site/src/picture.tests --only members
- base={moment.crane.base}/>
+ base={Vector {}}/>

picture/works.stet: stet test site/src/picture.tests --only members
- middle = rod.from.toward(rod.to, 0.5)
+ middle = rod.from.toward(rod.to, 0.0)

state/playback.stet: stet test site/src/picture.tests --only failed
- if @is_at_result { showing.trial?.culprit() } else { none }
+ showing.trial?.culprit()

picture/works.stet: stet test site/src/saving.tests --only stays
- playback.is_at_result and trial.outcome == :opened
+ trial.outcome == :opened

motion/snapshot.stet: stet test site/src/motion/snapshot.tests
- Vector.at(point) + shift
+ Vector.at(point) - shift

motion/snapshot.stet: stet test site/src/motion/snapshot.tests
- sag_exaggeration = 10.0
+ sag_exaggeration = 1.0

motion/snapshot.stet: stet test site/src/motion/snapshot.tests
- { stage - 1 } else { stage }
+ { max(stage, 1) } else { stage }

motion/snapshot.stet: stet test site/src/motion/snapshot.tests
- { from } else { to }
+ { to } else { from }

motion/snapshot.stet: stet test site/src/motion/snapshot.tests
- opacity: 1.0 - settling
+ opacity: settling

motion/snapshot.stet: stet test site/src/motion/snapshot.tests
- before.crane.base.toward(after.crane.base, settling)
+ after.crane.base.toward(before.crane.base, settling)

picture/blueprint.stet: stet test site/src/picture.tests --only faint
- tag_position(step.piece, @pieces)
+ tag_position(step.piece, @pieces) + Vector { x: 2.0 }

picture/blueprint.stet: stet test site/src/picture.tests --only faint
- so_far.has(step) or so_far.has(removal(step.piece))
+ so_far.has(step)

picture/blueprint.stet: stet test site/src/picture.tests --only faint
- at >= gold_line
+ at > gold_line

picture/scenery.stet: stet test site/src/picture.tests --only anchors
- placed(Vector.at(anchor))
+ placed(Vector { x: F64(anchor.x), y: F64(-anchor.y) })

picture/scenery.stet: stet test site/src/picture.tests --only anchors
- placed(Vector.at(ring))
+ placed(Vector { x: F64(ring.x) })

picture/scenery.stet: stet test site/src/picture.tests --only anchors
- translate({F64(gorge.span) * square} 0)
+ translate({F64(gorge.span + 1) * square} 0)

picture/scenery.stet: stet test site/src/picture.tests --only anchors
- x: F64(zone.left), y
+ x: F64(zone.right), y

picture/crawler.stet: stet test site/src/picture.tests --only anchors
- "{crane.tonnes} t"
+ "{crane.reach_meters} t"

picture/pen_marks.stet: stet test site/src/picture.tests --only stroke
- placed(Vector.at(start))
+ placed(Vector.at(start) * 2.0)

picture/pen_marks.stet: stet test site/src/picture.tests --only stroke
- pen.tool == :erase} d={line_of(piece)}
+ pen.tool == :erase} d={line_of(desk.pieces.first() else piece)}

rules/placement.stet: stet test site/src/rules/pointing.tests
- for y in -rows..=rows
+ for y in 1 - rows..=rows

rules/rod.stet: stet test site/src/rules/pointing.tests
- share.clamp(0.0, 1.0)
+ share.clamp(0.0, 1.3)

words/report.stet: stet test site/src/words/report.tests
- :snapped   => "snapped"
+ :snapped   => "buckled"

words/report.stet: stet test site/src/words/report.tests
- "went slack"
+ "snapped"

words/report.stet: stet test site/src/words/report.tests
- "removing {name}"
+ "fitting a {name}"

words/report.stet: stet test site/src/words/report.tests
- crane_x >= gorge.span
+ crane_x > gorge.span

panels/bill.stet: stet test site/src/ordering.tests --only target
- if cost > limit
+ if cost >= limit

panels/timeline.stet: stet test site/src/picture.tests --only failed
- else { 100 }
+ else { 0 }

state/playback.stet: stet test site/src/building.tests --only motion
- (prefers-reduced-motion: reduce)
+ (max-width: 1px)

state/desk.stet: stet test site/src/saving.tests --only redo
- pub fn redo_change() { change(it => it.redo()) }
+ pub fn redo_change() { @bench.redo() }

state/desk.stet: stet test site/src/saving.tests --only stays
- trial.outcome == :opened
+ trial.outcome is not :collapsed(_)

state/archive.stet: stet test site/src/saving.tests --only stays
- cost = plan.cost()
+ cost = plan.pieces().filter(piece => not piece.is_stay()).sum(piece => piece.price())

state/desk.stet: stet test site/src/saving.tests --only stays
- record_opening(@level
+ record_opening(:mill_race

state/desk.stet: stet test site/src/kept_plans.tests --only visit
- archive.shelf_for(level)
+ archive.shelf_for(:mill_race)

motion/wreck.stet: stet test site/src/motion/wreck.tests
- broken.has(rod.piece))
+ broken.has(rod.piece) and broken.size > 50)

state/archive.stet: stet test site/src/kept_plans.tests --only cleared
- it.shelves[level] = shelf
+ it.shelves[level] = shelf[..min(shelf.size, 1)]

# Kept plans, damaged saves and the enlarged picture.

rules/workbench.stet: stet test site/src/rules/workbench.tests
- if not is_full(@shelf()) {
+ if not is_full(@shelf()) or is_full(latest.value) {

state/commands.stet: stet test site/src/two_tabs.tests --only shelved
- and archive.shelf_for(desk.level) == desk.shelf
+ and archive.shelf_for(desk.level).size >= desk.shelf.size

state/archive.stet: stet test site/src/damage.tests --only later
- var set_aside = saved.set_aside
+ var set_aside = saved.set_aside.filter(plan => not plan.is_announced)

state/archive.stet: stet test site/src/damage.tests --only wherever
- [@plans.get(level), @bests.get(level)]
+ [@plans.get(level), @plans.get(level)]

picture/scene.stet: stet test site/src/zooming.tests --only whatever
- if is_second_finger(event) {
+ if is_second_finger(event) and @pointers.count() > 1 {

state/pen.stet: stet test site/src/zooming.tests --only whatever
- first.pointer_id != pointer_id { interrupt() }
+ first.pointer_id != pointer_id and @start is none { interrupt() }

state/framing.stet: stet test site/src/zooming.tests --only failed
- failed_piece() + crane()
+ failed_piece()[..0] + crane()

# The span test, the drive home and worst loads.

rules/schedule.stet: stet prove drive_home
- reverse -parking_distance..parked.crane_x
+ reverse 0..parked.crane_x

rules/trial.stet: stet prove site/src/rules/span_test.stet
- if stage.errand == :building { :as_fitted }
+ if stage.errand != :testing { :as_fitted }

rules/verdict.stet: stet prove furthest_over
- other.limit() > other.kilograms.abs()
+ other.limit() >= other.kilograms.abs()

rules/span_test.stet: stet prove test_span
- if steel.first_where(piece => not
+ if steel.last_where(piece => not

rules/worst_loads.stet: stet prove worst_loads
- worst.strain.percent >= strain.percent
+ worst.strain.percent > strain.percent

rules/best.stet: stet prove best_after
- if passes_test(gorge, earlier) { earlier }
+ if passes_test(gorge, opened) { earlier }

state/playback.stet: stet prove site/src/app.stet
- if trial.kind() == :build { desk.take_in(trial) }
+ if trial.outcome != :passed { desk.take_in(trial) }

panels/order.stet: stet test site/src/testing.tests --only gold
- some(trial) and trial.kind() == :build {
+ some(trial) and trial.last_stage() > 0 {

state/picking.stet: stet test site/src/reading.tests --only hide
- piece_seen_at(moment.rods, playback.unbuilt, at)
+ piece_seen_at(moment.rods[..0], desk.pieces, at)

state/picking.stet: stet test site/src/worst_loads.tests --only finger
- piece == last_read or not event.touch
+ piece == last_read or event.button == 0

state/picking.stet: stet test site/src/worst_loads.tests --only drag
- tap_slop = 8.0
+ tap_slop = 800.0

# Moving a joint.

rules/joint.stet: stet prove applied_to
-   steel_between(gorge, other_end, @to)
+   if gorge.span > 0 { Piece.between(piece.kind, other_end, @to) } else { steel_between(gorge, other_end, @to) }

rules/joint.stet: stet prove applied_to
- if not piece.ends_at(@joint) { return piece }
+ if piece.is_stay() or not piece.ends_at(@joint) { return piece }

rules/joint.stet: stet prove refusal_of
- filter_map(other => move.applied_to(other, gorge))
+ filter(other => not other.ends_at(move.joint))

rules/draft.stet: stet prove Draft.move_joint
- :moved(plan) => @plan = plan
+ :moved(plan) => self = Draft(plan)

rules/workbench.stet: stet prove Workbench.move_joint
-   @change(it => refusal = it.move_joint(move, gorge))
+   refusal = @now.draft.move_joint(move, gorge)

state/pen.stet: stet test site/src/moving.tests --only empty
- if ended.has_left_start or not ended.began_stroke
+ if (ended.has_left_start and @point != @start) or not ended.began_stroke

state/pen.stet: stet test site/src/moving.tests --only empty
- desk.pieces.any(piece => piece.ends_at(point))
+ desk.pieces.any(piece => piece.from.x == point.x)

panels/caption.stet: stet test site/src/moving.tests --only would
- would cost {dollars(plan.cost())}
+ would cost {dollars(max(plan.cost(), desk.plan.cost()))}

# Readings, double clicks and advice.

state/picking.stet: stet test site/src/reading.tests --only outline
- piece_seen_at(moment.rods, playback.unbuilt, at)
+ piece_seen_at(moment.rods, playback.unbuilt[..0], at)

state/picking.stet: stet test site/src/reading.tests --only another
- if event.touch and showing.trial is not none
+ if event.pen and showing.trial is not none

panels/shield.stet: stet test site/src/dialogs.tests --only taps
- finger_slop = 32.0
+ finger_slop = 2.0

panels/shield.stet: stet test site/src/dialogs.tests --only separate
- double_click_time = 500ms
+ double_click_time = 5s

rules/flaw.stet: stet prove site/src/rules/flaw.stet
- gorge.anchors + gorge.rings + on_road
+ gorge.anchors + on_road

rules/flaw.stet: stet test site/src/words/advice.tests
- if reason == :out_of_reach {
+ if reason == :unattached {

rules/flaw.stet: stet test site/src/words/advice.tests
- steel.filter(piece => is_ever_in_reach(gorge, piece))
+ steel.filter(piece => is_ever_in_reach(gorge, piece) or piece.across() > 0)

panels/caption.stet: stet test site/src/snags.tests --only middle
- advice={advice} snag={snag}
+ advice={advice} snag={Snag { ..snag, flaw: none }}
