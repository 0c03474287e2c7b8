// The top line of each closeup.
import icons { Icon }
import ../focus

pub view Heading(title: Str, children: view()) {
  <header>
    <h2>{title}</h2>
    children()
    <button class="ghost icon small" aria-label="Close" on.click={focus.let_go()}>
      <Icon name={icons.x}/>
    </button>
  </header>
}

pub view Stepper(number: Int, count: Int, on.step: Int) {
  <button
    class="ghost icon small"
    aria-label="Previous seam"
    on.click={on.step((number - 2).floor_mod(count) + 1)}
  >
    <Icon name={icons.chevron_left}/>
  </button>
  <button class="ghost icon small" aria-label="Next seam" on.click={on.step(number % count + 1)}>
    <Icon name={icons.chevron_right}/>
  </button>
}
