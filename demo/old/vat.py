import fx


def vat_due(sale):
    net = fx.convert(sale.net, sale.currency)
    return net * sale.vat_rate


def import_duty(shipment):
    value = fx.convert(shipment.value + shipment.freight, "USD")
    return value * shipment.duty_rate


def is_over_threshold(turnover, currency):
    return fx.convert(turnover, currency) > 85_000
