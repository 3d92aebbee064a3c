// Small pieces that several views share.
import icons { Icon }
import ../rules/figures
import ../rules/names
import ../rules/steps { Step }

// The library's prefix is drawn faintly, so that the eye lands on the function.
pub view FunctionName(name: Str, ...span) {
  (library, rest) = names.split_name(name)

  <span class="function-name" title={name} ...><span class="library">{library}</span>{rest}</span>
}

pub view Share(part: Int, whole: Int) {
  <span class="figure share" style.--share="{figures.percent(part, whole)}%">
    {figures.share(part, whole)}
  </span>
}

pub view Change(count: Int) {
  <span class="figure" class.success={count < 0} class.danger={count > 0}>
    {figures.change(count)}
  </span>
}

pub view StepIcon(step: Step) {
  <Icon name={icon_for(step)}/>
}

table icon_for(step: Step) -> icons.Drawing {
  :dissolve(_)                 => icons.droplets
  :collapse(_)                 => icons.package
  :fold(_) or :fold_all        => icons.fold_vertical
  :hoist(_)                    => icons.arrow_up_to_line
  :absorb(_)                   => icons.shrink
  :exclude(_)                  => icons.ban
  :trim_offsets or :trim_names => icons.scissors
  :merge(_, _)                 => icons.merge
}

// `label` is both its tooltip and its name for screen readers.
pub view IconButton(icon: icons.Drawing, label: Str, ...button) {
  <button class="ghost icon small" aria-label={label} data-tip={label} ...>
    <Icon name={icon}/>
  </button>
}
