// These tests say which code cancels a guard that comes before it, and which keeps it.
import ./samples { keeps_guard, pairs_with, sets_a }

test "a call keeps a guard unless it may change the mode" {
  expect keeps_guard(`t.count()`, sets_a + `func (t *T) count() { t.n++ }`)
  expect not keeps_guard(`t.count()`, sets_a + `func (t *T) count() { t.Reset() }`)
  expect not keeps_guard(
    `_ = t.on && t.ok()`,
    sets_a + `func (t *T) ok() bool { t.Reset(); return true }`,
  )
  expect not keeps_guard(`func() { t.mode = A }()`)
  expect keeps_guard(each(`defer t.Reset()`, `go t.Reset()`, `_ = func() { t.mode = A }`), sets_a)
}

test "an interface or a function value may be any of the package's that fits" {
  expect keeps_guard(`relay.Open()`, sets_a + `var relay interface{ Open() }`)
  expect not keeps_guard(`relay.Reset()`, sets_a + `var relay interface{ Reset() }`)
  expect keeps_guard(`hook(1)`, sets_a + `var hook func(int); var other = new(T).Reset`)
  expect not keeps_guard(`hook()`, sets_a + `var hook = new(T).Reset`)
  expect not keeps_guard(`hook(t)`, sets_a + `var hook = (*T).Reset`)
  expect not keeps_guard(`(*T).Reset(t)`, sets_a)
  expect not keeps_guard(`hook()`, sets_a + `var hook context.CancelFunc = new(T).Reset`)
}

test "a function value may fit though its type is spelled differently" {
  declarations = `
    type proxy struct{}; func (proxy) fire() { new(T).Reset() }
    func tick(time.Time, int) { new(T).Reset() }
    func apply[V any](f func(V, int), v V) { f(v, 0) }
    func two() (time.Time, int) { return time.Now(), 0 }
    `
  expect not keeps_guard(
    each(
      `interface{ fire() }.fire(proxy{})`,
      `(*proxy).fire(&proxy{})`,
      `var f hw.Func = tick; f(two())`,
      `apply(tick, time.Now())`,
    ),
    sets_a + declarations,
  )
}

test "an iterator may change the mode before and after a turn" {
  each_one = `func (t *T) each(yield func() bool) { yield(); t.mode = A }`
  expect not keeps_guard(`for range t.each {}`, each_one)
  expect not keeps_guard(
    `for range t.each { if t.mode == B { goto out } }; return; out: t.n++`,
    each_one,
  )
  expect keeps_guard(`for range t.n {}`, each_one)
}

test "a loop's body may change the mode while its iterator waits" {
  each_one = `func (t *T) each(yield func() bool) { if t.mode == B { yield(); t.mode = C } }`
  expect pairs_with(each_one, `for range t.each { t.mode = A }`).contains("AC")
  looks = `func (t *T) each(yield func() bool) { yield() }`
  expect pairs_with(looks, `if t.mode == B { for range t.each { t.n++ }; t.mode = C }`) == "BC"
}

test "imported code only reaches the mode through its arguments" {
  expect keeps_guard(
    each(`time.Sleep(1)`, `fmt.Println(t, t.mode)`, `mu.Unlock()`, `timer.Reset(1)`),
    sets_a + `var timer time.Timer`,
  )
  expect not keeps_guard(
    each(`new(sync.Once).Do(t.Reset)`, `sort.Sort(t)`, `fmt.Sscan("", t)`),
    sets_a,
  )
  expect not keeps_guard(`fmt.Println(t)`, `func (t *T) String() string { t.mode = A; return "" }`)
}

test "a callback may be handed to imported code inside another value" {
  expect not keeps_guard(
    each(
      `hw.Run(hw.Hooks{Tick: t.Reset})`,
      `hw.Run(&hw.Options{Hooks: []hw.Hooks{{Tick: func() { t.mode = A }}}})`,
      `var h hw.Hooks; h.Tick = t.Reset; hw.Run(&h)`,
      `h := &hw.Hooks{Tick: t.Reset}; h.Fire()`,
      `s := struct{ h hw.Hooks }{h: hw.Hooks{Tick: t.Reset}}; s.h.Tick()`,
      `var f hw.Func = t.Reset; hw.Call(f)`,
      `var all []hw.Func; all = append(all, t.Reset); hw.Call(all[0])`,
      `all := []func(){t.Reset}; hw.Call(all...)`,
      `job := struct{ Tick func() }{t.Reset}; hw.Run(job)`,
      `x := any(t); hw.Run(x)`,
    ),
    sets_a,
  )
}

test "a callback may travel through the package before it's handed over" {
  helpers = `
    func run(h hw.Hooks) { hw.Run(h) }
    func (t *T) hooks() hw.Hooks { return hw.Hooks{Tick: t.Reset} }
    func (t *T) fill(h *hw.Hooks) { h.Tick = t.Reset }
    `
  expect not keeps_guard(
    each(
      `run(hw.Hooks{Tick: t.Reset})`,
      `hw.Run(t.hooks())`,
      `var h hw.Hooks; t.fill(&h); h.Fire()`,
      `for _, h := range []hw.Hooks{{Tick: t.Reset}} { hw.Run(h) }`,
      `q := make(chan any, 1); q <- t; h := <-q; if t.mode != B { return }; hw.Run(h)`,
      `s := struct{ H hw.Hooks }{hw.Hooks{Tick: t.Reset}}; hw.Run(s)`,
    ),
    sets_a + helpers,
  )
}

test "a value that holds no such callback keeps a guard" {
  expect keeps_guard(
    each(
      `hw.Run(hw.Hooks{Pin: 4, Tick: func() { t.n++ }})`,
      `h, other := hw.Hooks{Tick: t.Reset}, hw.Hooks{}; _ = h; other.Fire(); hw.Run(other, hw.High)`,
      `job := struct{ Tick func() }{t.Reset}; fmt.Println(job)`,
      `timer.Stop()`,
    ),
    sets_a + `var timer = time.AfterFunc(1, new(T).Reset)`,
  )
}

test "outside code may be behind the package's own interface, or a function value" {
  declarations = `
    var runner interface{ Run(func()) }
    var run func(func()) = hw.Call
    var observe func(*T)
    var gate interface{ Lock() }
    `
  expect not keeps_guard(
    each(
      `runner.Run(t.Reset)`,
      `run(t.Reset)`,
      `observe(t)`,
      `var h interface{ Fire() } = &hw.Hooks{Tick: t.Reset}; h.Fire()`,
      `gate.Lock()`,
      `lock := mu.Lock; lock()`,
    ),
    sets_a + declarations,
  )
}

test "a call that stays in the package, or that's given nothing of it, keeps a guard" {
  declarations = `
    type relay struct{ owner *T }; func (relay) Open() {}
    var relays = []interface{ Open() }{&relay{new(T)}, relay{owner: new(T)}}
    var checker interface{ check(*T) }
    var changed func(from, to M)
    `
  expect keeps_guard(
    each(
      `for _, r := range relays { r.Open() }`,
      `checker.check(t)`,
      `changed(t.mode, C)`,
      `count := func(u *T) { u.n++ }; count(t)`,
    ),
    sets_a + declarations,
  )
}

test "another goroutine may change the mode at a lock or a channel" {
  expect not keeps_guard(
    each(`mu.Lock()`, `<-c`, `c <- 1`, `for range c {}`, `select { case c <- 1: }`)
  )
}

test "a call that never returns ends the run" {
  expect keeps_guard(`if t.on { t.mode = A; ` + each(`panic(fmt.Sprint(1)) }`, `log.Fatal() }`))
}
