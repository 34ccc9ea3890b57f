// Lemmas that tie a concentration's surplus to the targets that can be reached.

part of dosing

// A target can be reached exactly when there's enough additive to cancel the base's surplus.
proof fn reachable_by_canceling(dosing: Dosing, target: Ratio) {
  spec base = dosing.base.surplus(target)
  spec additive = dosing.additive.surplus(target)
  spec cancels = base == 0
    or (base < 0 < additive and (dosing.supply is :unlimited or -base <= additive))
    or (additive < 0 < base and (dosing.supply is :unlimited or base <= -additive))
  claim dosing.can_reach(target) == cancels

  prove every multiple: Ratio {
    dosing.gives(multiple, target) == (base * multiple.bottom + additive * multiple.top == 0)
  }

  if cancels {
    multiple = if base == 0 {
      Ratio { top: 0, bottom: 1 }
    } else {
      Ratio { top: max(base, -base), bottom: max(additive, -additive) }
    }

    prove dosing.supply.allows(multiple) and dosing.gives(multiple, target)
  }
}

// A concentration has a surplus over a target exactly when its share is above that target.
proof fn surplus_orders_shares(concentration: Concentration, own: Ratio, target: Ratio) {
  require concentration.whole.value() > 0
  require own.equals(Ratio { top: concentration.part.value(), bottom: concentration.whole.value() })

  claim target.is_below(own) == (concentration.surplus(target) > 0)
  claim own.is_below(target) == (concentration.surplus(target) < 0)
  claim target.equals(own) == (concentration.surplus(target) == 0)
}
