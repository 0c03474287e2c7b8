// The maker's skill, and what the page made of her design.
import icons { Icon }
import ../cutting/pattern { Pattern }
import ../design/limits { Lead, Limits, Skill, max_edge_allowance, max_taper }
import ../editing
import ../focus
import ../patterns
import ../studio
import ./own_seams { IdleSeams }

pub view SkillPanel() {
  live limits = studio.design.limits
  live skill = @limits.skill

  <section aria-label="Your cutting">
    <h2>"Your cutting"</h2>
    <div class="segmented" role="group" aria-label="Skill">
      for skill in Skill.all {
        <button
          aria-pressed={@skill == skill}
          on.click={editing.set_limits(Limits { ..@limits, skill })}
        >
          {skill.label}
        </button>
      }
    </div>
    <dl class="facts limits">
      <div><dt>"Narrowest glass"</dt><dd>"{@skill.min_width} mm"</dd></div>
      <div><dt>"Longest thinner tip"</dt><dd>"{max_taper.to_fixed(0)} mm"</dd></div>
      <div><dt>"Tightest inward radius"</dt><dd>"{@skill.min_radius} mm"</dd></div>
      <div><dt>"Deepest inward curve"</dt><dd>"{@skill.max_bay}°"</dd></div>
      <div><dt>"Sharpest inward corner"</dt><dd>"{@skill.max_corner}°"</dd></div>
    </dl>
    <select
      aria-label="Lead"
      value={@limits.lead}
      on.change={editing.set_limits(Limits { ..@limits, lead: value })}
    >
      for lead in Lead.all {
        <option value={lead.name}>"{lead.label}, with a gap of {lead.gap} mm"</option>
      }
    </select>
    <label>
      "Edge allowance"
      <select
        value={@limits.edge_allowance}
        on.change={editing.set_limits(Limits { ..@limits, edge_allowance: value })}
      >
        <option value="0">"None"</option>
        for depth in 1..=max_edge_allowance { <option value="{depth}">"{depth} mm"</option> }
      </select>
    </label>
    <label>
      <input
        type="checkbox"
        role="switch"
        checked={@limits.allows_crosscuts}
        on.change={editing.set_limits(Limits { ..@limits, allows_crosscuts: checked })}
      />
      "Crosscut if no line can be carried on"
    </label>
  </section>
}

pub view Report(pattern: Pattern) {
  live flagged = pattern.flagged()

  <section aria-label="Report" aria-busy={not patterns.is_current}>
    <p class="verdict" class.failing={not @flagged.is_empty()} role="status">
      <Icon name={if @flagged.is_empty() { icons.circle_check } else { icons.triangle_alert }}/>
      {verdict(pattern.pieces.size, @flagged.size)}
    </p>
    if not @flagged.is_empty() {
      <ul class="flags">
        for piece in @flagged {
          <li>
            <button
              class="plain"
              aria-pressed={focus.piece?.number == piece.number}
              on.click={focus.point_out(:piece(piece.number))}
            >
              <b>"{piece.number} "</b>
              {piece.flaws().map(flaw => flaw.label).join(", ")}
            </button>
          </li>
        }
      </ul>
    }
    <dl class="facts totals">
      <div><dt>"Seams added"</dt><dd>"{pattern.mends.size}"</dd></div>
      <div><dt>"Slivers absorbed"</dt><dd>"{pattern.slivers.size}"</dd></div>
      <div><dt>"Lead in the seams"</dt><dd>{meters(F64(pattern.seam_length()))}</dd></div>
      <div><dt>"Lead in all"</dt><dd>{meters(pattern.lead_length())}</dd></div>
    </dl>
    <dl class="facts yours">
      <div><dt>"Your seams"</dt><dd>"{pattern.own_paths().size}"</dd></div>
    </dl>
    <IdleSeams pattern={pattern}/>
  </section>
}

table verdict(pieces: Int, flagged: Int) -> Text {
  1 | 0 => "The one piece passes"
  _ | 0 => "All {pieces} pieces pass"
  _ | 1 => "1 piece of {pieces} is flagged"
  _ | _ => "{flagged} pieces of {pieces} are flagged"
}

fn meters(millimeters: F64) -> Text { "{(millimeters / 1000.0).to_fixed(2)} m" }
