// What can happen to one cutter. These rules touch no table, and every route that changes a cutter
// goes through `Cutter.after`.
import json { Json }
import sql { Row }
import time { Date }
import server/row_ids { Id }
import ./access { Jobs, Products }
import ./jobs { Job }
import ./products { Product }
import ./units { Diameter }

pub type State = in_stock | in_use | away | scrapped
pub State is Json
pub State is Row

pub data Cutter is Json, Row {
  id: Int,
  product_id: Id<Products>,
  diameter_mm: Diameter,  // as last measured
  state: State = :in_stock,
  is_worn: Bool = false,
  regrinds: Int = 0,
  job_id: Id<Jobs>? = none,  // the job that has it, or that had it last
  issued_on: Date? = none,   // while it's in use
  batch_id: Int? = none,     // This and the next two are set while it's away.
  due_on: Date? = none,
  expected_mm: Diameter? = none,
}

// It has the fields of its state and no others, and it's sharp in use and worn while it's away.
spec fn Cutter.is_consistent(self) -> Bool {
  is_away = @state == :away
  (@issued_on is not none) == (@state == :in_use)
    and (@batch_id is not none) == is_away
    and (@due_on is not none) == is_away
    and (@expected_mm is not none) == is_away
    and @state != if @is_worn { State.in_use } else { State.away }
}

// A new cutter starts out that way, and `after` keeps it so.
pub proof fn starts_consistent(id: Int, product_id: Id<Products>, diameter_mm: Diameter) {
  claim Cutter { id, product_id, diameter_mm }.is_consistent()
}

pub type Step =
  | issue(job: Job, on: Date)
  | take_back(is_worn: Bool)
  | send(batch_id: Int, due_on: Date)
  | regrind(diameter: Diameter)
  | reject
  | scrap

pub table Refusal | reason: Literal {
  not_in_stock    | "the cutter isn't in stock"
  not_in_use      | "the cutter isn't in use"
  not_away        | "the cutter isn't away for regrinding"
  worn            | "the cutter is worn"
  not_worn        | "the cutter is still sharp"
  job_inactive    | "the job isn't active"
  wrong_family    | "the job needs another family of cutter"
  out_of_range    | "the cutter's diameter is outside the job's size range"
  diameter_grew   | "a cutter's diameter can't increase"
  below_minimum   | "that would leave the cutter below its product's smallest diameter"
}

// For claims. It's kept apart from `misfit`, so that one slip can't change both.
pub spec fn can_use(job: Job, family: Str, diameter: Diameter) -> Bool {
  job.is_active and fits(job, family, diameter)
}

pub spec fn fits(job: Job, family: Str, diameter: Diameter) -> Bool {
  job.family == family and job.min_diameter_mm <= diameter <= job.max_diameter_mm
}

// Returns why `job` can't use a sharp cutter of this family and size, or none if it can.
pub fn misfit(job: Job, family: Str, diameter: Diameter) -> Refusal? {
  if not job.is_active { return :job_inactive }
  if job.family != family { return :wrong_family }
  if diameter < job.min_diameter_mm or diameter > job.max_diameter_mm { return :out_of_range }
  none
}

// Whether `job`, active or not, takes a cutter of `product` at `size`, or at a smaller one that it
// could be ground to.
pub fn could_come_to_fit(job: Job, product: Product, size: Diameter) -> Bool {
  claim result == any later: Diameter {
    (later == size or product.min_diameter_mm <= later < size) and fits(job, product.family, later)
  }

  largest = min(size, job.max_diameter_mm)
  largest >= job.min_diameter_mm
    and (largest == size or largest >= product.min_diameter_mm)
    and job.family == product.family
}

// Returns the size that one more regrind should leave, or none if there's too little left to grind.
pub fn Cutter.next_size(self, product: Product) -> Diameter? {
  claim match result {
    some(size) => size == @diameter_mm - product.loss_mm and size >= product.min_diameter_mm
    none => @diameter_mm - product.loss_mm < product.min_diameter_mm
  }

  size = try Diameter.of(@diameter_mm - product.loss_mm)
  if size >= product.min_diameter_mm { size } else { none }
}

// Returns the size that it has if it's sharp, or else the one that it's expected back with. It's
// none for a cutter that's scrapped, or worn with too little left to grind.
pub fn Cutter.size_when_sharp(self, product: Product) -> Diameter? {
  match @state {
    :in_stock if @is_worn => @next_size(product)
    :in_stock | :in_use => @diameter_mm
    :away => @expected_mm else panic("the database keeps it while a cutter is away")
    :scrapped => none
  }
}

// Returns the cutter as it is after `step`, or fails with a Refusal. `product` is the cutter's own.
pub fn Cutter.after(self, step: Step, product: Product) -> Cutter {
  // Its diameter never increases, and only a grinder's measurement changes it.
  claim if succeeds { result.diameter_mm <= @diameter_mm }
  claim if succeeds {
    result.diameter_mm == if step is :regrind(diameter) { diameter } else { @diameter_mm }
  }

  // It's issued exactly when it's sharp, in stock and right for an active job.
  claim if step is :issue(job, _) {
    succeeds
      == (@state == :in_stock
        and not @is_worn
        and job.is_active
        and job.family == product.family
        and job.min_diameter_mm <= @diameter_mm <= job.max_diameter_mm)
  }

  // No other step leaves it in use.
  claim if succeeds and result.state == :in_use {
    step is :issue(job, _) and result.job_id == job.id
  }

  // Each of the other steps succeeds exactly when this says.
  claim if step is :take_back(_) { succeeds == (@state == :in_use) }
  claim if step is :send(_, _) {
    succeeds
      == (@state == :in_stock
        and @is_worn
        and @diameter_mm - product.loss_mm >= product.min_diameter_mm)
  }

  claim if step is :regrind(diameter) {
    succeeds == (@state == :away and product.min_diameter_mm <= diameter <= @diameter_mm)
  }

  claim if step is :reject { succeeds == (@state == :away) }
  claim if step is :scrap { succeeds == (@state == :in_stock) }

  // Each step leaves it where this says.
  claim if succeeds {
    match step {
      :issue(_, on) => result.state == :in_use and result.issued_on == on
      :take_back(is_worn) => result.state == :in_stock and result.is_worn == is_worn
      :send(batch_id, due_on) => result.state == :away
        and result.batch_id == batch_id
        and result.due_on == due_on
        and result.expected_mm is some(size)
        and size == @diameter_mm - product.loss_mm
      :regrind(_) => result.state == :in_stock and not result.is_worn
      :reject | :scrap => result.state == :scrapped
    }
  }

  // Only an issue changes its job, and only a regrind counts as one.
  claim if succeeds and step is not :issue(_, _) { result.job_id == @job_id }
  claim if succeeds { result.regrinds == @regrinds + Int(step is :regrind(_)) }

  // Only a regrind makes a worn cutter sharp, and only a return makes a sharp one worn.
  claim if succeeds and @is_consistent() { result.is_consistent() }
  claim if succeeds and @is_consistent() and @is_worn and not result.is_worn { step is :regrind(_) }
  claim if succeeds and not @is_worn and result.is_worn { step is :take_back(_) }

  // It stays the same cutter, and once it's scrapped it stays scrapped.
  claim if succeeds { result.id == @id and result.product_id == @product_id }
  claim if @state == :scrapped { fails }

  match step {
    :issue(job, on) => {
      if @state != :in_stock { fail Refusal.not_in_stock }
      if @is_worn { fail Refusal.worn }
      if misfit(job, product.family, @diameter_mm) is some(refusal) { fail refusal }
      Cutter { ..self, state: :in_use, job_id: job.id, issued_on: on }
    }
    :take_back(is_worn) => {
      if @state != :in_use { fail Refusal.not_in_use }
      Cutter { ..self, state: :in_stock, is_worn, issued_on: none }
    }
    :send(batch_id, due_on) => {
      if @state != :in_stock { fail Refusal.not_in_stock }
      if not @is_worn { fail Refusal.not_worn }
      expected_mm = @next_size(product) else fail Refusal.below_minimum
      Cutter { ..self, state: :away, batch_id, due_on, expected_mm }
    }
    :regrind(diameter) => {
      back = @back_as(:in_stock)
      if diameter > @diameter_mm { fail Refusal.diameter_grew }
      if diameter < product.min_diameter_mm { fail Refusal.below_minimum }
      Cutter { ..back, diameter_mm: diameter, is_worn: false, regrinds: @regrinds + 1 }
    }
    :reject => @back_as(:scrapped)
    :scrap => {
      if @state != :in_stock { fail Refusal.not_in_stock }
      Cutter { ..self, state: :scrapped }
    }
  }
}

fn Cutter.back_as(self, state: State) -> Cutter {
  if @state != :away { fail Refusal.not_away }
  Cutter { ..self, state, batch_id: none, due_on: none, expected_mm: none }
}
